#!/bin/sh
# Runs an optimized build at the package's limits, and holds it to the memory that README.md gives.
set -e
dir=$(mktemp -d)
trap 'rm -rf "$dir"' EXIT

stet build full_size/limits.stet -o "$dir/limits"
python3 - "$dir/limits" <<'PYTHON'
import os, sys

def check(name, most_mb):
    program = sys.argv[1]
    _, status, usage = os.wait4(os.posix_spawn(program, [program, name], os.environ), 0)
    assert status == 0, f"{name} failed"
    peak_mb = usage.ru_maxrss * (1 if sys.platform == "darwin" else 1024) // 10**6
    assert peak_mb <= most_mb, f"{name} took {peak_mb} MB"

# Ten million columns take 32, 56 or 64 bytes each. A pyramid of ten billion positions takes 175 MB,
# and 30 MB is for the rest of the program.
check("widest", 320 + 30)
check("widest-with-dropout", 640 + 30)
check("most-steps", 320 + 175 + 30)
check("most-wide-steps", 560 + 175 + 30)

# These have a hundred billion missing.
check("jumping-clock", 1670 + 30)
check("touching-reports", 1670 + 30)
PYTHON
