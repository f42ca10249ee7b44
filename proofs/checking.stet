// Why comparing a match's points, and then its lookalikes, finds the first point that equals it.
part of shards

// All of a join's points, and how they're dealt.
spec data Game { cloud: Cloud, hasher: PointHasher, shard_count: Int }

spec fn Game.shard(self, id: Int) -> Int {
  shard_for(@hasher, @shard_count, @cloud.point(id), id % block.max_points)
}

spec fn Game.fingerprint(self, id: Int) -> Fingerprint { @hasher.fingerprint(@cloud.point(id)) }

spec fn Game.meets(self, other: Int, id: Int) -> Bool {
  @cloud.has(other) and @shard(other) == @shard(id) and @fingerprint(other) == @fingerprint(id)
}

// The first point in this one's shard that has its fingerprint.
spec fn Game.candidate(self, id: Int) -> Int {
  opaque

  claim result == id or (result < id and @meets(result, id))

  range_list(0, id).find_where(other => @meets(other, id)) else id
}

proof fn Game.comes_first(self, id: Int, other: Int) {
  require @meets(other, id)
  claim @candidate(id) <= other

  if other < id { prove range_list(0, id)[other] == other }
}

proof fn Game.share_a_candidate(self, a: Int, b: Int) {
  require @meets(a, b), @cloud.has(b)
  claim @candidate(a) == @candidate(b)

  @comes_first(a, @candidate(b))
  @comes_first(b, @candidate(a))
}

proof fn Game.meets_its_leader(self, id: Int) {
  spec leader = @cloud.leader(id)

  require @cloud.has(id)

  claim @candidate(leader) == @candidate(id) and @candidate(id) <= leader

  if leader == id { return }
  fingerprints.equal_points_have_one_hash(@hasher, @cloud.point(leader), @cloud.point(id))
  @share_a_candidate(leader, id)
}

// Whether a point can be checked after `earlier`, which has to include its leader if that's a
// lookalike.
spec fn Game.can_check(self, id: Int, earlier: [u32]) -> Bool {
  opaque

  leader = @cloud.leader(id)
  @cloud.has(id)
    and (leader == id or leader == @candidate(id) or earlier.any(other => other == leader))
}

// Whether just the first `count` matches have been checked.
spec fn Checker.has_checked(self, game: Game, count: Int) -> Bool {
  opaque

  claim if result { @ids.size == @matches.size }

  @ids.size == @matches.size
    and 0 <= count <= @ids.size <= count + delay
    and (every at, id in @ids { @matches[at].place == id % block.max_points })
    and (every at in 0..count {
      id = @ids[at]
      point = game.cloud.point(id)
      @matches[at].first == game.cloud.leader(id)
        and (point != point
          or point == game.cloud.point(game.candidate(id))
          or @lookalikes.number_of(point) is not none)
    })
    and (every at in count..@ids.size {
      @matches[at].first == game.candidate(@ids[at])
        and @unchecked_ids[at % delay] == @ids[at]
        and game.can_check(@ids[at], @ids[..at])
    })
    and every point: Point {
      if @lookalikes.number_of(point) is some(first) {
        game.cloud.has(first)
          and game.cloud.point(first) == point
          and game.cloud.leader(first) == first
      }
    }
}

spec fn Checker.is_on_time(self, game: Game) -> Bool {
  @has_checked(game, max(0, @ids.size - delay))
}

proof fn Checker.knows_the_leader(self, game: Game, at: Int) {
  spec id = @ids[at]
  spec point = game.cloud.point(id)

  require @has_checked(game, at), 0 <= at < @ids.size

  claim game.cloud.has(id)
  claim if point == game.cloud.point(game.candidate(id)) {
    game.cloud.leader(id) == game.candidate(id)
  } else {
    game.cloud.leader(id) == (@lookalikes.number_of(point) else id)
  }

  unfold @has_checked(game, at)
  unfold game.can_check(id, @ids[..at])
  game.meets_its_leader(id)
  if point == game.cloud.point(game.candidate(id)) {
    game.cloud.leads_all(id, game.candidate(id))
    return
  }

  @lookalikes.numbers.treats_equals_alike(game.cloud.point(game.cloud.leader(id)), point)
}
