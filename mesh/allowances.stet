// How far welding may move what the user drew, and the allowances that follow from that. Each is a
// number of snaps.

// A point this near a side is taken to be on it. That's what a snap is.
const max_miss = 1.0

// Points this near each other are merged. With the rest so far apart, a side can always be split at
// a point that's on it, since both halves are shorter than the whole.
pub const max_merge = 2.0 * max_miss

// How far a side may end up from where it was drawn. It follows a corner that was drawn on it, even
// one that's then merged.
pub const max_shift = max_miss + max_merge

// How far apart two sides that were drawn together may end up, since each may shift.
pub const max_spread = 2.0 * max_shift

// How far a junction may slide off a side. It and the corner that makes it may each be merged.
pub const max_slide = 2.0 * max_merge

// A crumb averages under `max_merge` wide, so one that tapers is this wide at its blunt end.
pub const max_crumb_width = 2.0 * max_merge

// The rest were chosen, and don't follow from those above.

// A side that has moved only meets new points this near to where it was drawn. Otherwise each bend
// could bring it within reach of a fine curve's next point, and so on.
pub const max_stray = 2.0

// A junction that slides may leave the corner that made it this far behind. Random tests found that
// `max_slide` isn't enough for that.
pub const max_left_behind = 6.0

// Points this near each other, or a line, may only be apart by rounding. That's all the slack that
// a crossing gets. With a whole snap, a sharp tip that just pokes through a side would be snipped
// off.
pub const max_rounding = 0.01

// A speck is at most this far around. The sharper a tip is, the longer the speck that it makes, and
// this allows for one of about 3 degrees.
pub const max_speck = 100.0

// A seam's ends weren't drawn beside anything. They may take this much of the way around it, or a
// quarter if that's less.
pub const max_seam_ends = 20.0

// A crumb may run on this far past the piece that it's given to.
pub const max_hair = 90.0
