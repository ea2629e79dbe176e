#!/bin/sh
# Runs a billion readings through an optimized build, since only that has the vector instructions.
set -e
dir=$(mktemp -d)
trap 'rm -rf "$dir"' EXIT

stet build full_size/main.stet -o "$dir/full_size"
"$dir/full_size"

# The readings would take 2 GB, so the demo only stays under 64 MB if nothing keeps them.
stet build demo/main.stet -o "$dir/demo"
python3 - "$dir/demo" <<'PYTHON'
import resource, subprocess, sys

text = subprocess.check_output([sys.argv[1]]).decode()
assert text.endswith("The spike is reading 618,033,988, at 30000.\n"), text
assert "Missing: 200,000,000 to 290,000,000" in text and "░" * 7 in text, text
peak = resource.getrusage(resource.RUSAGE_CHILDREN).ru_maxrss
peak_mb = peak >> (20 if sys.platform == "darwin" else 10)
assert peak_mb < 64, f"the demo took {peak_mb} MB"
PYTHON
