// Finds the points whose fingerprint an earlier point has, on every core.
//
// One map of millions of points would miss the cache at every search. So the points are dealt into
// shards by their hashes, and each shard is searched with a small map of its own.

part proofs/dealing

import parallel
import ./block { Block, block_of, id_of, place_of }
import ./fingerprints { Fingerprint, PointHasher, fingerprint_of }
import ./flat_map { FlatMap }
import ./geometry { Point }
import ./lookalikes { Lookalikes }

// With more, a block would have too few points in each to be worth fetching.
const max_shards = 1024

// The shards are divided among this many jobs, which each keep one map and one list of results.
const job_count = 16

// The point at `place` in some block had the fingerprint of an earlier one. `first` is the id of
// the first point that equals it, or its own id if none before it does.
pub data Match { first: u32, place: u16 }

// One job's matches. For each block, `spans` says where that block's are in each of the job's
// shards.
type Found { matches: List<Match>, spans: List<(u32, u32)>, wasted_comparisons: Int }

pub type Matches { jobs: List<Found>, shards_per_job: Size }

// `shard_size` is about how many points a shard should have.
pub fn find_matches(blocks: [Block], seed: u64, shard_size: Int) -> Matches {
  require blocks.size <= block.max_blocks, shard_size > 0

  var starts: List<Int> = [0]
  for number, block in blocks { starts.push(starts[number] + block.size()) }
  point_count = starts[blocks.size]
  shards_per_job = min(1 + point_count / shard_size / job_count, max_shards / job_count)

  var cards = List.filled(point_count, Card { fingerprint: Fingerprint { bits: 0 }, place: 0 })
  bounds = parallel.map_parts(edit cards, starts, (number, edit part) => {
    deal(blocks[number], PointHasher(seed), shards_per_job * job_count, edit part)
  })

  deck = Deck { cards, starts, bounds }
  jobs = parallel.filled_by(
    job_count,
    job => deck.search(blocks, seed, job * shards_per_job, shards_per_job),
  )
  Matches { jobs, shards_per_job }
}

// Visits the matches of one block's points, in no particular order.
pub inline fn Matches.each_in_block(self, number: Size, visit: fn(Match)) {
  var parts = List<[Match]>()
  for job in @jobs {
    for (start, end) in job.spans.chunk(number, @shards_per_job) {
      if start < end { parts.push(job.matches[start..end]) }
    }
  }

  for at, part in parts {
    if parts.get(at + 2) is some(upcoming) { prefetch_all(upcoming) }
    for one in part { visit(one) }
  }
}

pub fn Matches.wasted_comparisons(self) -> Int { @jobs.sum(job => job.wasted_comparisons) }

// All that a shard needs to know about a point.
data Card { fingerprint: Fingerprint, place: u16 }

// Every point's card. Block `b`'s begin at `starts[b]`, and `bounds[b]` divides those by shard.
type Deck { cards: List<Card>, starts: List<Int>, bounds: List<List<u32>> }

// Sorts a block's cards by shard, keeping their order within each, and returns the shards' bounds.
simd fn deal(block: Block, hasher: PointHasher, shard_count: Int, edit cards: [Card]) -> List<u32> {
  spec dealer = Dealer { points: block.points(), hasher, shard_count }

  require 0 < shard_count <= max_shards, cards.size <= 1 << 16
  proved require cards.size == block.points().size
  claim cards.size <= 1 << 16 and dealer.has_dealt(cards, result)

  var fingerprints = List<u32>(), shards = List<u16>()
  fingerprints.reserve_exact(cards.size)
  shards.reserve_exact(cards.size)
  block.each_run((start, run) => {
    invariant shards.size == min(start, cards.size) and dealer.begins_with(fingerprints, shards)

    prove identical(run, block.points()[start..start + run.size])
    prefetch_all(cards[start..start + run.size])
    for at, point in run {
      invariant shards.size == start + at and dealer.begins_with(fingerprints, shards)

      hash = hasher.hash(point)
      fingerprints.push(fingerprint_of(hash).bits)
      shards.push(shard_of(hash, point, start + at, shard_count))
    }
  })

  sort_cards(fingerprints, shards, shard_count, edit cards, proof_only(dealer))
}

inline fn shard_of(hash: u64, point: Point, place: Int, shard_count: Int) -> u16 {
  // A NaN has no equal to meet, so those are spread out, and can't all fall to one core.
  fraction = if point == point { u16.wrap(hash >> 32) } else { u16.wrap(place) }
  u16((u32(fraction) * u32(shard_count)) >> 16)
}

inline fn sort_cards(
  fingerprints: [u32],
  shards: [u16],
  shard_count: Int,
  edit cards: [Card],
  dealer: ProofOnly<Dealer>,
) -> List<u32> {
  proved require 0 < shard_count <= max_shards, shard_count == dealer.shard_count
  proved require dealer.begins_with(fingerprints, shards), shards.size == dealer.points.size
  claim dealer.has_dealt(cards, result)

  proof dealer.starts()
  var next = [u32(0); max_shards]
  for place, shard in shards {
    invariant every other in 0..shard_count { next[other] == dealer.hand(other, place).size }

    proof dealer.deals_one(place, shard)
    next[shard] += 1
  }

  var bounds: List<u32> = [0]
  for shard in 0..shard_count {
    invariant bounds.size == shard + 1 and dealer.has_bounds(bounds)
    invariant every other in 0..shard { next[other] == bounds[other] }
    invariant every other in shard..shard_count {
      next[other] == dealer.hand(other, shards.size).size
    }

    bounds.push(bounds[shard] + replace(edit next[shard], bounds[shard]))
  }

  for place, shard in shards {
    invariant every other in 0..shard_count {
      next[other] == bounds[other] + dealer.hand(other, place).size
        and next[other] <= bounds[other + 1]
    }

    invariant every other in 0..shard_count {
      every at, card in dealer.hand(other, place) { cards.get(bounds[other] + at) == card }
    }

    proof dealer.deals_one(place, shard)
    cards[next[shard]] = Card {
      fingerprint: Fingerprint { bits: fingerprints[place] },
      place: u16(place),
    }

    next[shard] += 1
  }

  bounds
}

inline fn Deck.part(self, number: Int, shard: Int) -> [Card] {
  @cards[@starts[number]..][@bounds[number][shard]..@bounds[number][shard + 1]]
}

simd fn Deck.search(self, blocks: [Block], seed: u64, first_shard: Int, shard_count: Int) -> Found {
  var first_with = FlatMap<Fingerprint, u32>.new()
  var checker = Checker { lookalikes: Lookalikes(seed) }
  var spans = List.filled(blocks.size * shard_count, (u32(0), u32(0)))
  checker.matches.reserve(@cards.size / job_count)
  for shard in 0..shard_count {
    // Shards are much alike, and with room to spare few groups fill up.
    expected = first_with.size
    first_with.clear()
    first_with.reserve(expected * 3 / 2)
    for number, own in blocks {
      if number + 2 < blocks.size { prefetch_all(@part(number + 2, first_shard + shard)) }
      start = checker.matches.size
      for card in @part(number, first_shard + shard) {
        id = id_of(number, card.place)
        first = first_with.get_or_insert(card.fingerprint, id)
        if first != id {
          own.prefetch(card.place)
          checker.add(blocks, id, first)
        }
      }

      spans[number * shard_count + shard] = (u32(start), u32(checker.matches.size))
    }
  }

  checker.finish(blocks)
  wasted_comparisons = first_with.wasted_comparisons + checker.lookalikes.wasted_comparisons()
  Found { matches: take checker.matches, spans, wasted_comparisons }
}

// Compares the points of each match. They're seldom in the cache, so that's done this many matches
// after they're asked for, while the search goes on.
const delay = 16

type Checker {
  lookalikes: Lookalikes,
  matches: List<Match> = [],
  unchecked_ids: [u32; delay] = [0; delay],
}

inline fn Checker.add(edit self, blocks: [Block], id: u32, first: u32) {
  blocks[block_of(first)].prefetch(place_of(first))
  at = @matches.size
  if at >= delay { @check(blocks, at - delay) }
  @unchecked_ids[at % delay] = id
  @matches.push(Match { first, place: place_of(id) })
}

inline fn Checker.finish(edit self, blocks: [Block]) {
  for at in max(0, @matches.size - delay)..@matches.size { @check(blocks, at) }
}

inline fn Checker.check(edit self, blocks: [Block], at: Size) {
  id = @unchecked_ids[at % delay]
  point = point_with(blocks, id)
  if point != point_with(blocks, @matches[at].first) {
    @matches[at].first = @lookalikes.number_for(point, id)
  }
}

inline fn point_with(blocks: [Block], id: u32) -> Point { blocks[block_of(id)].point(place_of(id)) }

// A cache line holds ten cards or matches.
inline fn prefetch_all<T: Plain>(items: [T]) {
  for at in 0..items.size by 10 { items.prefetch(at) }
}
