// A long list that all cores fill.
//
// Growing a List would have one core zero the new memory. A new List of zeros is instead zeroed by
// whichever core first writes there, and takes no memory until then.

pub type Pile<T: Plain> { zero: T, room: List<T> = [], pub readonly size: Size = 0 }
  where size <= room.size

pub fn Pile.new(zero: T) -> Pile<T> { Pile { zero } }

pub fn Pile.items(self) -> edit [T] { @room[..@size] }

// Adds items, which the caller has to set.
pub fn Pile.grow_by(edit self, count: Size) {
  claim @size == old @size + count and identical(@items()[..old @size], (old self).items())

  if @size + count > @room.size {
    factor = if @size < 1 << 24 { 4 } else { 2 }  // A system may refuse a huge list, even unused.
    earlier = replace(edit @room, List.filled(max(@size + count, factor * @size), @zero))
    copy_on_all_cores(earlier[..@size], edit @room[..@size])
  }

  @size += count
}

pub fn Pile.extend(edit self, more: [T]) {
  claim identical(@items(), (old self).items() + more)

  @grow_by(more.size)
  copy_on_all_cores(more, edit @room[@size - more.size..@size])
}

// Keeps the memory.
pub fn Pile.clear(edit self) { @size = 0 }

pub fn Pile.take_items(edit self) -> List<T> {
  claim identical(result, (old self).items()) and @size == 0

  @room.truncate(replace(edit @size, 0))
  @room.take()
}

const items_per_copy = 500

inline fn copy_on_all_cores<T: Plain>(from: [T], edit to: [T]) {
  claim if from.size == to.size { identical(to, from) }

  if from.size <= items_per_copy {
    to.copy_from(from)
  } else {
    to.parallel_chunks(items_per_copy, (at, edit part) => part.copy_from(from[at..at + part.size]))
  }
}
