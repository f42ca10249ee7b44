// Finds the points whose fingerprint an earlier point has, on every core.
//
// One map of millions of points would miss the cache at every search. So the points are dealt into
// shards by their hashes, and each shard is searched with a small map of its own.

part proofs/dealing, proofs/checking, proofs/searching

import parallel
import ./block { Block, block_of, id_of, place_of }
import ./fingerprints { Fingerprint, PointHasher, fingerprint_of }
import ./flat_map { FlatMap }
import ./geometry { Point }
import ./lookalikes { Lookalikes }
import ./proofs/cloud { Cloud, cloud_of }

// With more, a block would have too few points in each to be worth fetching.
const max_shards = 1024

// The shards are divided among this many jobs, which each keep one map and one list of results.
const job_count = 16

// The point at `place` in some block had the fingerprint of an earlier one. `first` is the id of
// the first point that equals it, or its own id if none before it does.
pub data Match { first: u32, place: u16 }

// One job's matches. For each block, `spans` says where that block's are in each of the job's
// shards.
type Found { matches: List<Match>, spans: List<(u32, u32)>, wasted_comparisons: Int }

pub type Matches { jobs: List<Found>, shards_per_job: Size, game: ProofOnly<Game> }
  claim @jobs.size == job_count and @game.shard_count == @shards_per_job * job_count
  claim 0 < @game.shard_count <= max_shards
  claim every job, found in @jobs { found.is_for(@game, job * @shards_per_job, @shards_per_job) }

pub spec fn Matches.cloud(self) -> Cloud { @game.cloud }

// `shard_size` is about how many points a shard should have.
pub fn find_matches(blocks: [Block], seed: u64, shard_size: Int) -> Matches {
  require blocks.size <= block.max_blocks, shard_size > 0
  claim identical(result.cloud(), cloud_of(blocks)) and result.cloud().has_ids_for_all()

  var starts: List<Int> = [0]
  for number, block in blocks {
    invariant starts.size == number + 1
    invariant every earlier in 0..number {
      starts[earlier + 1] == starts[earlier] + blocks[earlier].points().size
    }

    starts.push(starts[number] + block.size())
  }

  point_count = starts[blocks.size]
  shards_per_job = min(1 + point_count / shard_size / job_count, max_shards / job_count)
  spec game = Game {
    cloud: cloud_of(blocks),
    hasher: PointHasher(seed),
    shard_count: shards_per_job * job_count,
  }

  var cards = List.filled(point_count, Card { fingerprint: Fingerprint { bits: 0 }, place: 0 })
  bounds = parallel.map_parts(edit cards, starts, (number, edit part) => {
    deal(blocks[number], PointHasher(seed), shards_per_job * job_count, edit part)
  })

  deck = Deck { cards, starts, bounds, game: proof_only(game) }
  jobs = parallel.filled_by(
    job_count,
    job => deck.search(blocks, seed, job * shards_per_job, shards_per_job),
  )
  Matches { jobs, shards_per_job, game: proof_only(game) }
}

// The matches of one block's points, in parts that are in no particular order.
pub inline fn Matches.in_block(self, number: Size) -> List<[Match]> {
  claim every part in result { are_right(@cloud(), number, part) }
  claim every place in 0..block.max_points {
    id = number * block.max_points + place
    if @cloud().has(id) and @cloud().leader(id) != id {
      any part in result { mentions(part, place) }
    }
  }

  var parts = List<[Match]>()
  for job, found in @jobs {
    for shard, (start, end) in found.spans.chunk(number, @shards_per_job) {
      invariant @game.has_parts(number, job * @shards_per_job + shard, parts)

      proof {
        prove cell_of(number * @shards_per_job + shard, @shards_per_job) == (number, shard)
        unfold @game.is_part(number, job * @shards_per_job + shard, found.matches[start..end])
      }

      if start < end { parts.push(found.matches[start..end]) }
    }
  }

  parts
}

// Starts loading a part that a loop will soon come to.
pub inline fn prefetch_after(parts: [[Match]], at: Int) {
  if parts.get(at + 2) is some(upcoming) { prefetch_all(upcoming) }
}

// Whether each of a block's matches names the first point that equals its own.
pub spec fn are_right(cloud: Cloud, number: Int, matches: [Match]) -> Bool {
  every one in matches {
    id = number * block.max_points + one.place
    cloud.has(id) and one.first == cloud.leader(id)
  }
}

pub spec fn mentions(matches: [Match], place: Int) -> Bool {
  opaque

  matches.any(one => one.place == place)
}

pub fn Matches.wasted_comparisons(self) -> Int { @jobs.sum(job => job.wasted_comparisons) }

// All that a shard needs to know about a point.
data Card { fingerprint: Fingerprint, place: u16 }

// Every point's card. Block `b`'s begin at `starts[b]`, and `bounds[b]` divides those by shard.
type Deck { cards: List<Card>, starts: List<Int>, bounds: List<List<u32>>, game: ProofOnly<Game> }
  claim @game.cloud.has_ids_for_all()
  claim @bounds.size == @game.cloud.rows.size and @starts.size == @bounds.size + 1
  claim every number, own in @bounds {
    0 <= @starts[number] <= @starts[number + 1] <= @cards.size
      and @game.dealer(number).has_dealt(@cards[@starts[number]..@starts[number + 1]], own)
  }

// Sorts a block's cards by shard, keeping their order within each, and returns the shards' bounds.
simd fn deal(block: Block, hasher: PointHasher, shard_count: Int, edit cards: [Card]) -> List<u32> {
  spec dealer = Dealer { points: block.points(), hasher, shard_count }

  require 0 < shard_count <= max_shards, cards.size <= 1 << 16
  proved require cards.size == block.points().size
  claim cards.size <= 1 << 16 and dealer.has_dealt(cards, result)

  var fingerprints = List<u32>(), shards = List<u16>()
  fingerprints.reserve_exact(cards.size)
  shards.reserve_exact(cards.size)
  block.each_run((start, run) => {
    invariant shards.size == min(start, cards.size) and dealer.begins_with(fingerprints, shards)

    prove identical(run, block.points()[start..start + run.size])
    prefetch_all(cards[start..start + run.size])
    for at, point in run {
      invariant shards.size == start + at and dealer.begins_with(fingerprints, shards)

      hash = hasher.hash(point)
      fingerprints.push(fingerprint_of(hash).bits)
      shards.push(shard_of(hash, point, start + at, shard_count))
    }
  })

  sort_cards(fingerprints, shards, shard_count, edit cards, proof_only(dealer))
}

inline fn shard_of(hash: u64, point: Point, place: Int, shard_count: Int) -> u16 {
  require 0 < shard_count <= max_shards
  claim never panics

  // A NaN has no equal to meet, so those are spread out, and can't all fall to one core.
  fraction = if point == point { u16.wrap(hash >> 32) } else { u16.wrap(place) }
  u16((u32(fraction) * u32(shard_count)) >> 16)
}

inline fn sort_cards(
  fingerprints: [u32],
  shards: [u16],
  shard_count: Int,
  edit cards: [Card],
  dealer: ProofOnly<Dealer>,
) -> List<u32> {
  proved require 0 < shard_count <= max_shards, shard_count == dealer.shard_count
  proved require dealer.begins_with(fingerprints, shards), shards.size == dealer.points.size
  claim dealer.has_dealt(cards, result)

  var next = [u32(0); max_shards]
  for shard in shards { next[shard] += 1 }

  var bounds: List<u32> = [0]
  for shard in 0..shard_count {
    invariant bounds.size == shard + 1 and dealer.has_bounds(bounds)
    invariant every other in 0..shard { next[other] == bounds[other] }
    invariant every other in shard..shard_count {
      next[other] == dealer.hand(other, shards.size).size
    }

    bounds.push(bounds[shard] + replace(edit next[shard], bounds[shard]))
  }

  for place, shard in shards {
    invariant every other in 0..shard_count {
      next[other] == bounds[other] + dealer.hand(other, place).size
        and next[other] <= bounds[other + 1]
    }

    invariant every other in 0..shard_count {
      every at, card in dealer.hand(other, place) { cards.get(bounds[other] + at) == card }
    }

    proof dealer.deals_one(place, shard)
    cards[next[shard]] = Card {
      fingerprint: Fingerprint { bits: fingerprints[place] },
      place: u16(place),
    }

    next[shard] += 1
  }

  bounds
}

inline fn Deck.part(self, number: Int, shard: Int) -> [Card] {
  claim 0 <= number < @bounds.size
    and result == @game.dealer(number).hand(shard, @game.cloud.rows[number].size)

  @cards[@starts[number]..@starts[number + 1]][@bounds[number][shard]..@bounds[number][shard + 1]]
}

simd fn Deck.search(self, blocks: [Block], seed: u64, first_shard: Int, shard_count: Int) -> Found {
  proved require identical(@game.cloud, cloud_of(blocks)), shard_count > 0
  claim result.is_for(@game, first_shard, shard_count)

  proof finds_cells(blocks.size, shard_count)
  var first_with = FlatMap<Fingerprint, u32>.new()
  var checker = Checker { lookalikes: Lookalikes(seed) }
  var spans = List.filled(blocks.size * shard_count, (u32(0), u32(0)))
  checker.matches.reserve(@cards.size / job_count)
  for shard in 0..shard_count {
    invariant @game.has_spans(first_shard, shard_count, spans, checker.ids, shard, 0)

    // Shards are much alike, and with room to spare few groups fill up.
    expected = first_with.size
    first_with.clear()
    first_with.reserve(expected * 3 / 2)
    for number in 0..blocks.size {
      invariant @game.has_spans(first_shard, shard_count, spans, checker.ids, shard, number)

      if number + 2 < blocks.size { prefetch_all(@part(number + 2, first_shard + shard)) }
      start = checker.matches.size
      @search_part(blocks, number, first_shard + shard, edit first_with, edit checker)
      proof finds_cell(number, shard, shard_count, spans.size)
      spans[number * shard_count + shard] = (u32(start), u32(checker.matches.size))
    }
  }

  checker.finish(blocks, @game)
  prove every at, span in spans {
    span.0 <= span.1 <= checker.matches.size
      and @game.is_part(
        cell_of(at, shard_count).0,
        first_shard + cell_of(at, shard_count).1,
        checker.matches[span.0..span.1],
      )
  } by {
    checker.gives_part(
      @game,
      cell_of(at, shard_count).0,
      first_shard + cell_of(at, shard_count).1,
      span.0,
      span.1,
    )
  }

  wasted_comparisons = first_with.wasted_comparisons + checker.lookalikes.wasted_comparisons()
  Found { matches: take checker.matches, spans, wasted_comparisons }
}

// Searches for the cards that one block has in one shard.
inline fn Deck.search_part(
  self,
  blocks: [Block],
  number: Int,
  shard: Int,
  edit first_with: FlatMap<Fingerprint, u32>,
  edit checker: Checker,
) {
  spec start = number * block.max_points
  spec known = old checker.ids.size

  proved require identical(@game.cloud, cloud_of(blocks)), checker.is_on_time(@game)
  proved require @game.has_searched(shard, start, first_with, checker.ids)
  claim checker.is_on_time(@game) and (old checker.ids).is_prefix_of(checker.ids)
  claim @game.has_searched(shard, start + block.max_points, first_with, checker.ids)
  claim @game.is_span(number, shard, checker.ids[known..])

  (own, cards) = (blocks[number], @part(number, shard))
  for at, card in cards {
    // The map has seen all of the shard's points before this card's.
    invariant @game.has_searched(shard, id_reached(number, cards, at), first_with, checker.ids)
    invariant @game.lists_repeats(shard, start, id_reached(number, cards, at), checker.ids[known..])

    id = id_of(number, card.place)

    // The points between two cards are in other shards, so the search can pass over them.
    proof {
      @game.skips_none(number, shard, cards, at)
      @game.passes_over(shard, id_reached(number, cards, at), id, first_with, checker.ids)
    }

    first = first_id_with(edit first_with, card.fingerprint, id, @game, checker.ids)
    if first != id {
      own.prefetch(card.place)
      checker.add(blocks, id, first, @game)
    }
  }

  proof {
    @game.skips_none(number, shard, cards, cards.size)
    @game.passes_over(
      shard,
      id_reached(number, cards, cards.size),
      start + block.max_points,
      first_with,
      checker.ids,
    )
  }
}

// Returns the first id in the shard with this fingerprint. `repeats` are those that weren't first.
inline fn first_id_with(
  edit first_with: FlatMap<Fingerprint, u32>,
  fingerprint: Fingerprint,
  id: u32,
  game: ProofOnly<Game>,
  repeats: ProofOnly<List<u32>>,
) -> u32 {
  proved require game.cloud.has(id), fingerprint == game.fingerprint(id)
  proved require game.has_searched(game.shard(id), id, first_with, repeats)
  claim result == game.candidate(id) and game.can_check(id, repeats)
  claim if result == id {
    game.has_searched(game.shard(id), id + 1, first_with, repeats)
  } else {
    game.has_searched(game.shard(id), id + 1, first_with, repeats + [id])
  }

  proof game.finds_the_candidate(game.shard(id), id, first_with, repeats)
  first_with.copy_or_insert(fingerprint, id)
}

// Compares the points of each match. They're seldom in the cache, so that's done this many matches
// after they're asked for, while the search goes on.
const delay = 16

type Checker {
  lookalikes: Lookalikes,
  matches: List<Match> = [],
  unchecked_ids: [u32; delay] = [0; delay],
  ids: ProofOnly<List<u32>> = proof_only([]),  // Each match's own id.
}

inline fn Checker.add(edit self, blocks: [Block], id: u32, first: u32, game: ProofOnly<Game>) {
  proved require identical(game.cloud, cloud_of(blocks)), @is_on_time(game)
  proved require first == game.candidate(id), game.can_check(id, @ids)
  claim @is_on_time(game) and @ids == old @ids + [id]

  blocks[block_of(first)].prefetch(place_of(first))
  at = @matches.size
  if at >= delay { @check(blocks, at - delay, game) }
  @unchecked_ids[at % delay] = id
  @matches.push(Match { first, place: place_of(id) })
  @ids = proof_only(@ids + [id])
}

inline fn Checker.finish(edit self, blocks: [Block], game: ProofOnly<Game>) {
  proved require identical(game.cloud, cloud_of(blocks)), @is_on_time(game)
  claim @has_checked(game, @ids.size)

  for at in max(0, @matches.size - delay)..@matches.size { @check(blocks, at, game) }
}

inline fn Checker.check(edit self, blocks: [Block], at: Size, game: ProofOnly<Game>) {
  proved require identical(game.cloud, cloud_of(blocks)), @has_checked(game, at), at < @ids.size
  claim @has_checked(game, at + 1)

  proof @knows_the_leader(game, at)

  id = @unchecked_ids[at % delay]
  point = point_with(blocks, id)
  if point != point_with(blocks, @matches[at].first) {
    @matches[at].first = @lookalikes.number_for(point, id)
  }
}

inline fn point_with(blocks: [Block], id: u32) -> Point {
  claim identical(result, cloud_of(blocks).point(id))

  blocks[block_of(id)].point(place_of(id))
}

// A cache line holds ten cards or matches.
inline fn prefetch_all<T: Plain>(items: [T]) {
  for at in 0..items.size by 10 { items.prefetch(at) }
}
