// What the layouts of both kinds of view have in common.

must not panic

// The positions from..to, whether or not they have readings. `to` is the one after the last.
pub data Span { from: Size, to: Size }
