// The memo that a team of searches shares. It's in shards, so that all cores can add to it at once.
import ./memo { Essence, Memo }

const shard_count = 8

data Loss { essence: Essence, effort: Int }

// The losses that one search has found and not yet shared, by shard.
pub type Findings { shards: List<List<Loss>> }

pub fn Findings.new() -> Findings { Findings { shards: List.filled(shard_count, List<Loss>()) } }

pub inline fn Findings.add(edit self, essence: Essence, effort: Int) {
  @shards[shard_of(essence)].push(Loss { essence, effort })
}

pub fn Findings.clear(edit self) {
  for edit found in @shards { found.clear() }
}

pub type Losses { shards: List<Memo> }

pub fn Losses.new(max_slots: Size) -> Losses {
  Losses { shards: List.filled_by(shard_count, _ => Memo.new(max_slots / shard_count)) }
}

// A memo picks a bucket by the tag's high bits.
inline fn shard_of(essence: Essence) -> Int { Int(essence.tag % shard_count) }

pub inline fn Losses.prefetch(self, essence: Essence) {
  @shards[shard_of(essence)].prefetch(essence)
}

pub inline fn Losses.is_lost(self, essence: Essence) -> Bool {
  @shards[shard_of(essence)].is_lost(essence)
}

pub fn Losses.add_all<T: Any>(edit self, finders: [T], findings_of: pure fn(T) -> Findings) {
  @shards.parallel_each((index, edit shard) => {
    for finder in finders { record(edit shard, findings_of(finder).shards[index]) }
  })
}

simd fn record(edit shard: Memo, found: [Loss]) {
  for loss in found { shard.prefetch(loss.essence) }
  for loss in found { shard.record_loss(loss.essence, loss.effort) }
}
