// Gives triangles to a welder in batches, with or without flushes.
import ../geometry { Triangle }
import ../weld { Welder }

// How many triangles to add, and whether to flush after them.
pub data Batch { size: Int, is_flushed: Bool = false }

// Asks for batch 0, batch 1 and so on, until it has added every triangle.
pub fn feed(edit welder: Welder, triangles: [Triangle], batch_for: fn(Int) -> Batch) {
  var rest = triangles, number = 0
  while not rest.is_empty() {
    batch = batch_for(number)
    added = rest.first_items(batch.size)
    welder.add(added)
    if batch.is_flushed { welder.flush() }
    rest = rest[added.size..]
    number += 1
  }
}

pub fn add_batches(edit welder: Welder, triangles: [Triangle], size: Int) {
  feed(edit welder, triangles, _ => Batch { size })
}

pub fn add_and_flush_batches(edit welder: Welder, triangles: [Triangle], size: Int) {
  feed(edit welder, triangles, _ => Batch { size, is_flushed: true })
}
