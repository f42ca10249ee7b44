// Why searching the shards lists every point that has an earlier equal.
part of shards

spec fn Game.dealer(self, number: Int) -> Dealer {
  Dealer { points: @cloud.rows.get(number) else [], hasher: @hasher, shard_count: @shard_count }
}

spec fn Game.is_in(self, id: Int, shard: Int) -> Bool { @cloud.has(id) and @shard(id) == shard }

spec fn Game.is_repeat(self, id: Int, shard: Int) -> Bool {
  @is_in(id, shard) and @candidate(id) != id
}

// Whether a shard's points before `end` have gone through the map, and its repeats are in `ids`.
spec fn Game.has_searched(
  self,
  shard: Int,
  end: Int,
  first_with: FlatMap<Fingerprint, u32>,
  ids: [u32],
) -> Bool {
  opaque

  (every id in 0..end {
    if @is_in(id, shard) { first_with.value_of(@fingerprint(id)) is not none }
  })
    and @lists_repeats(shard, 0, end, ids)
    and every key: Fingerprint {
      if first_with.value_of(key) is some(first) {
        @is_in(first, shard) and @fingerprint(first) == key and @candidate(first) == first
      }
    }
}

spec fn Game.lists_repeats(self, shard: Int, start: Int, end: Int, ids: [u32]) -> Bool {
  every id in start..end {
    if @is_repeat(id, shard) { ids.any(other => other == id) }
  }
}

// The id after that of the card before `at`, in a block's hand.
spec fn id_reached(number: Int, cards: [Card], at: Int) -> Int {
  number * block.max_points + if 0 < at <= cards.size { cards[at - 1].place + 1 } else { 0 }
}

proof fn Game.skips_none(self, number: Int, shard: Int, cards: [Card], at: Int) {
  spec start = number * block.max_points
  spec next = start + if at < cards.size { Int(cards[at].place) } else { block.max_points }

  require 0 <= number < @cloud.rows.size, @cloud.has_ids_for_all(), 0 <= at <= cards.size
  require cards == @dealer(number).hand(shard, @cloud.rows[number].size)

  claim id_reached(number, cards, at) <= next
  claim every id in id_reached(number, cards, at)..next { not @is_in(id, shard) }
  claim if at < cards.size {
    @is_in(next, shard) and cards[at].fingerprint == @fingerprint(next)
  }

  @dealer(number).skips_none(shard, @cloud.rows[number].size, at)
}

proof fn Game.finds_the_candidate(
  self,
  shard: Int,
  id: u32,
  first_with: FlatMap<Fingerprint, u32>,
  ids: [u32],
) {
  require @has_searched(shard, id, first_with, ids), @is_in(id, shard)
  claim @candidate(id) == (first_with.value_of(@fingerprint(id)) else id)
  claim @can_check(id, ids)

  if first_with.value_of(@fingerprint(id)) is some(first) { @share_a_candidate(first, id) }
  @meets_its_leader(id)
}

proof fn Game.passes_over(
  self,
  shard: Int,
  start: Int,
  end: Int,
  first_with: FlatMap<Fingerprint, u32>,
  ids: [u32],
) {
  require @has_searched(shard, start, first_with, ids),
    every id in start..end { not @is_in(id, shard) }
  claim @has_searched(shard, end, first_with, ids)
}

// Whether these are all a block's own, and include its repeats in one shard.
spec fn Game.is_span(self, number: Int, shard: Int, ids: [u32]) -> Bool {
  opaque

  (every id in ids { @cloud.has(id) and id / block.max_points == number })
    and @lists_repeats(shard, number * block.max_points, (number + 1) * block.max_points, ids)
}

// Whether a job's spans are right, for the shards before `shard` and that one's first blocks.
spec fn Game.has_spans(
  self,
  first_shard: Int,
  count: Int,
  spans: [(u32, u32)],
  ids: [u32],
  shard: Int,
  number: Int,
) -> Bool {
  every at, span in spans {
    (row, column) = cell_of(at, count)
    if column < shard or (column == shard and row < number) {
      span.0 <= span.1 <= ids.size and @is_span(row, first_shard + column, ids[span.0..span.1])
    }
  }
}

spec fn cell_of(at: Int, width: Int) -> (Int, Int) {
  opaque

  if width > 0 { (at / width, at % width) } else { (0, 0) }
}

proof fn finds_cells(height: Int, width: Int) {
  require width > 0, height >= 0
  claim every at in 0..height * width {
    (row, column) = cell_of(at, width)
    0 <= row < height and 0 <= column < width
  }
}

proof fn finds_cell(row: Int, column: Int, width: Int, size: Int) {
  require row >= 0, 0 <= column < width
  claim every at in 0..size {
    (cell_of(at, width) == (row, column)) == (at == row * width + column)
  }
}

// Whether these are right, and have each of a block's points in one shard that has an earlier
// equal.
spec fn Game.is_part(self, number: Int, shard: Int, matches: [Match]) -> Bool {
  opaque

  are_right(@cloud, number, matches) and every place in 0..block.max_points {
    id = number * block.max_points + place
    if @is_in(id, shard) and @cloud.leader(id) != id { mentions(matches, place) }
  }
}

spec fn Found.is_for(self, game: Game, first_shard: Int, count: Int) -> Bool {
  every at, span in @spans {
    (row, column) = cell_of(at, count)
    span.0 <= span.1 <= @matches.size
      and game.is_part(row, first_shard + column, @matches[span.0..span.1])
  }
}

proof fn Checker.gives_part(self, game: Game, number: Int, shard: Int, start: Int, end: Int) {
  spec part = @matches[start..end]

  require @has_checked(game, @ids.size),
    0 <= start <= end <= @ids.size,
    game.is_span(number, shard, @ids[start..end])

  claim game.is_part(number, shard, part)

  prove every at, one in part {
    one.place == @ids[start..end][at] % block.max_points
      and one.first == game.cloud.leader(@ids[start..end][at])
  }

  prove every place in 0..block.max_points {
    if game.is_in(number * block.max_points + place, shard)
        and game.cloud.leader(number * block.max_points + place)
          != number * block.max_points + place {
      mentions(part, place)
    }
  } by {
    id = number * block.max_points + place
    game.meets_its_leader(id)
  }
}

// Whether these are right, and have all that a block needs from the shards before `end`.
spec fn Game.has_parts(self, number: Int, end: Int, parts: [[Match]]) -> Bool {
  (every part in parts { are_right(@cloud, number, part) }) and every place in 0..block.max_points {
    id = number * block.max_points + place
    if @cloud.has(id) and @shard(id) < end and @cloud.leader(id) != id {
      any part in parts { mentions(part, place) }
    }
  }
}
