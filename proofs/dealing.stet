// What dealing a block's cards into shards gives.
part of shards

spec fn shard_for(hasher: PointHasher, shard_count: Int, point: Point, place: Int) -> Int {
  opaque

  claim if 0 < shard_count <= max_shards { 0 <= result < shard_count }

  if not (0 < shard_count <= max_shards and 0 <= place < block.max_points) { return 0 }
  shard_of(hasher.hashed(point), point, place, shard_count)
}

// A block's points, and how they're dealt.
spec data Dealer { points: List<Point>, hasher: PointHasher, shard_count: Int }

spec fn Dealer.gives(self, place: Int, shard: Int) -> Bool {
  0 <= place < min(@points.size, block.max_points)
    and shard_for(@hasher, @shard_count, @points[place], place) == shard
}

// The cards that a shard gets from the points before `end`.
spec fn Dealer.hand(self, shard: Int, end: Int) -> [Card] {
  opaque

  decreases max(end, 0)

  if end <= 0 { return [] }
  last = end - 1
  if not @gives(last, shard) { return @hand(shard, last) }
  @hand(shard, last) + [Card { fingerprint: @hasher.fingerprint(@points[last]), place: u16(last) }]
}

// Whether these are the fingerprints and the shards of the first points.
spec fn Dealer.begins_with(self, fingerprints: [u32], shards: [u16]) -> Bool {
  fingerprints.size == shards.size and every place, shard in shards {
    @gives(place, shard) and fingerprints[place] == @hasher.fingerprint(@points[place]).bits
  }
}

// Whether these are the first shards' bounds.
spec fn Dealer.has_bounds(self, bounds: [u32]) -> Bool {
  every shard in 1..bounds.size {
    bounds[shard] == bounds[shard - 1] + @hand(shard - 1, @points.size).size
      and every earlier in 0..shard { bounds[earlier] <= bounds[shard] }
  }
}

spec fn Dealer.has_dealt(self, cards: [Card], bounds: [u32]) -> Bool {
  bounds.size == @shard_count + 1 and every shard in 0..@shard_count {
    if bounds[shard] <= bounds[shard + 1] <= cards.size {
      cards[bounds[shard]..bounds[shard + 1]] == @hand(shard, @points.size)
    }
  }
}

proof fn Dealer.deals_one(self, place: Int, own: Int) {
  require @gives(place, own)
  claim @hand(own, place + 1)
    == @hand(own, place)
      + [Card { fingerprint: @hasher.fingerprint(@points[place]), place: u16(place) }]
  claim every shard in 0..max_shards {
    shard == own or @hand(shard, place + 1) == @hand(shard, place)
  }

  claim @hand(own, place + 1).size <= @hand(own, @points.size).size
}

// A hand has the right cards, and none is missing before, between or after them.
proof fn Dealer.skips_none(self, shard: Int, end: Int, at: Int) {
  spec cards = @hand(shard, end)
  spec from = if at == 0 { 0 } else { cards[at - 1].place + 1 }
  spec to = if at == cards.size { end } else { Int(cards[at].place) }

  require end >= 0, 0 <= at <= cards.size
  decreases end

  claim from <= to and every place in from..to { not @gives(place, shard) }
  claim if at < cards.size {
    @gives(to, shard) and cards[at].fingerprint == @hasher.fingerprint(@points[to])
  }

  if end > 0 and at <= @hand(shard, end - 1).size { @skips_none(shard, end - 1, at) }
}
