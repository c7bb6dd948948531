// Gives all of a match's viewers one timeline, since a long one is far more than a connection may
// hold. This is only a cache of the saved tags, which never change, under ids that are never
// reused.
import bytes
import lru
import server/saved_state
import ./segment { Segment, Timeline }
import ./state { database, MatchId, MatchName, State }

// Room for about 600 matches of two hours. That's only if there's no memory limit.
const default_cache_size = 256 << 20

// What uploads, the store and a full house take in the least memory that README.md asks for.
const other_memory = 192 << 20

pub locked port Timelines = Cache { get, put }
pub type Cache { by_match: lru.Lru<MatchId, Frozen<Timeline>> }

// There has to be room for every match that the memory is meant to hold. If their fans need even
// one more than fits, each turn rebuilds a timeline that the last has just pushed out.
//
// The cache gets a third of what `other_memory` leaves. The rest is for the other copies of the
// same tags: the store's own, and the old version that a turn may still hold. A small limit leaves
// little or nothing to share, so the cache never gets less than an eighth of the whole. That's the
// larger of the two up to about 300 MiB. timelines.tests checks this against README.md's figures.
pub fn Cache.new(memory_limit: Int?) -> Cache {
  max_weight =
    memory_limit.map(limit => max(limit / 8, (limit - other_memory) / 3)) else default_cache_size
  Cache { by_match: lru.Lru.new(max_entries: Size.max_items(), max_weight) }
}

fn Cache.get(edit self, id: MatchId) -> Frozen<Timeline>? {
  claim result is none or identical(result, lru.value_of(old @by_match, id))

  @by_match.get(id)
}

fn Cache.put(edit self, id: MatchId, take timeline: Frozen<Timeline>, weight: Int) {
  claim every entry in @by_match.entries {
    lru.is_among(entry.key, entry.value, old @by_match.entries)
      or (entry.key == id and identical(entry.value, old timeline))
  }

  _ = @by_match.put(id, timeline, weight)
}

// The store's word, for tags that were read from it earlier: it still has them, unless their match
// has been deleted. state_rules.stet has every write keep them.
pub spec fn store_keeps(name: MatchName, id: MatchId, earlier: [Segment]) -> Bool {
  every saved_state.Database<State>.state(_) returned saved {
    if saved.find_same(name, id) is some(found) { saved.begins_with(found, earlier) }
  }
}

// The cache's word: what it has for a match was put there, and so was read from the store earlier.
pub spec fn cache_keeps(name: MatchName, id: MatchId) -> Bool {
  every Timelines.get(key) returned answer {
    if key == id and answer is some(cached) { store_keeps(name, id, cached.segments) }
  }
}

// The store has just these tags for the match.
pub spec fn is_saved(name: MatchName, id: MatchId, tags: [Segment]) -> Bool {
  last saved_state.Database<State>.state(_) returned saved
    and saved.find_same(name, id) is some(found)
    and tags.size == found.segment_count
    and saved.begins_with(found, tags)
}

// Returns all that has been published of a match, or none if it has been deleted. Don't hold it
// while waiting in line or for a viewer, or they would each keep an old version alive. A long
// match's turn does hold it while another thread works, but turn_queue.stet allows one at a time.
pub fn latest(name: MatchName, id: MatchId) -> Frozen<Timeline>? {
  // It returns the saved tags, and caches nothing else.
  claim if cache_keeps(name, id) and result is some(whole) { is_saved(name, id, whole.segments) }
  claim before Timelines.put(key, whole, _) {
    key == id and if cache_keeps(name, id) { is_saved(name, id, whole.segments) }
  }

  var timeline = Timelines.get(id) else Frozen.of(Timeline.new())

  // Publishers may be on another core, so the count and the tags have to come from one snapshot.
  saved = database.state()
  found = try saved.find_same(name, id)
  if timeline.segments.size == found.segment_count { return timeline }

  spec was_saved = saved.begins_with(found, timeline.segments)
  timeline.edit_value(longer => {
    for index in longer.segments.size..found.segment_count {
      invariant if was_saved {
        longer.segments.size == index and saved.begins_with(found, longer.segments)
      }

      // allow(slow-guard): It checks at most 32 needs, which came from disk.
      longer.push(saved.tags(id, index))
    }
  })

  Timelines.put(id, timeline, bytes.memory_size(timeline) else panic("tags can be measured"))
  timeline
}
