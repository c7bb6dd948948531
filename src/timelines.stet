// Gives all of a match's viewers one timeline, since a long one is far more than a connection may
// hold. This is only a cache of the saved tags, which never change, under ids that are never
// reused.
import bytes
import lru
import runtime
import ./segment { Timeline }
import ./state { database, MatchId, MatchName }

// Room for about 600 matches of two hours. With a memory limit, the cache gets an eighth of that.
const default_cache_size = 256 << 20

pub shared port Timelines = Cache { get, put }
pub type Cache { by_match: lru.Lru<MatchId, Frozen<Timeline>> }

pub fn Cache.new() -> Cache {
  max_weight = runtime.read(:memory_limit).map(limit => limit / 8) else default_cache_size
  Cache { by_match: lru.Lru.new(max_entries: Size.max_items(), max_weight) }
}

fn Cache.get(edit self, id: MatchId) -> Frozen<Timeline>? { @by_match.get(id) }

fn Cache.put(edit self, id: MatchId, take timeline: Frozen<Timeline>, weight: Int) {
  _ = @by_match.put(id, timeline, weight)
}

// Returns all that has been published of a match, or none if it has been deleted. Don't hold it
// across a wait, or slow viewers would each keep an old version alive.
pub fn latest(name: MatchName, id: MatchId) -> Frozen<Timeline>? {
  var timeline = Timelines.get(id) else Frozen.of(Timeline.new())

  // Publishers may be on another core, so the count and the tags have to come from one snapshot.
  saved = database.state()
  found = try saved.find_same(name, id)
  if timeline.segments.size == found.segment_count { return timeline }

  timeline.edit_value(longer => {
    for index in longer.segments.size..found.segment_count {
      // allow(slow-guard): It checks at most 32 needs, which came from disk.
      longer.push(saved.tags(id, index))
    }
  })

  Timelines.put(id, timeline, bytes.memory_size(timeline) else panic("tags can be measured"))
  timeline
}
