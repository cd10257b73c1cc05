// The requests that an editor has ticked, to grant at once.

pub const max_ticks = 100

// Their ids. It's a Set, so none can be there twice.
pub type Ticked = Set<Text> where 1 <= it.size <= max_ticks, "Tick from 1 to 100 requests."
