// What the layouts of both kinds of view have in common.

must not panic

import ./extents

// A view by width only moves its boundaries to the edges of buckets if a column is this many
// buckets wide. One moves by at most half a bucket, which is then an eighth of a column.
pub const min_buckets_per_column = 4

// A view of either kind is *wide* if it has this many positions to a column, and takes its columns
// from the levels. Otherwise it's *close*, and reads its whole range back. For a view by step, that
// takes a few large reads in place of two small ones for each column.
pub const min_wide_column = min_buckets_per_column * extents.bucket_size

// The positions from..to, whether or not they have readings. `to` is the one after the last.
pub data Span { from: Size, to: Size }
