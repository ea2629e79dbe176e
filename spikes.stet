// A pyramid of lows and highs, so that a chart can zoom through a long recording without losing a
// spike.

pub module
