// Every span that's ever added to a result. The spec functions in `html` and `weave` spell them
// again, to check these.

// This holds a name, or a pair's space. It makes no box of its own, so flex and grid don't take it
// for an item, whatever display a template gives its spans.
pub const hold_start = `<span style="white-space:nowrap;display:contents!important">`

// This takes a mark out of the layout, where it would otherwise be an item of a flex or grid box.
pub const aside_start = `<span style="white-space:nowrap;position:absolute">`

pub const end = "</span>"

// Chromium still breaks at a pair's space if two end tags come just before it, unless this lies
// between them. It only works if it does make a box, which has to take no room.
pub const empty =
  `<span style="white-space:nowrap;display:inline!important;margin:0;padding:0;border:0"></span>`
