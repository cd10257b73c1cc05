// A batch is the requests that an editor has ticked, to grant at once.

pub const max_batch_size = 100

// Their ids. It's a Set, so none can be there twice.
pub type Batch = Set<Text> where 1 <= it.size <= max_batch_size, "Tick from 1 to 100 requests."
