import server/rules
import server/saved_state_disk
import server/scenarios
import ./samples { checked, clip }
import ./segment { DurationMs }

with scenarios

type Fixture = final | derby
type Step = publish(Fixture, DurationMs) | replace(Fixture) | take_turn(Fixture)

fn publish(name: MatchName, duration_ms: DurationMs) -> Segment {
  upload = checked(Segment { ..clip(0), duration_ms }, "video")
  database.change(rules.no_caller(), (state, _) => state.publish(name, state.open(name), upload))
  upload.segment
}

fn open(name: MatchName) -> MatchId {
  _ = database.change(rules.no_caller(), (state, _) => state.open(name))
  database.state().find(name)?.id else panic("it has just been opened")
}

test "a turn gets just its match's tags, though the match leaves the cache between turns" (
  steps: [Step],
) {
  set_time_limit(120s)
  room_for_one = Cache { by_match: lru.Lru.new(max_entries: 1, max_weight: default_cache_size) }
  with saved_state.Store = saved_state_disk.open_in(database, "data"), Timelines = room_for_one {
    var published = Map<MatchId, List<Segment>>()
    for step in steps + [:take_turn(:final), :take_turn(:derby), :take_turn(:final)] {
      match step {
        :publish(fixture, duration_ms) => {
          published.get_or_insert(open(fixture.name), []).push(publish(fixture.name, duration_ms))
        }
        :replace(fixture) => {
          id = open(fixture.name)
          _ = database.change(rules.no_caller(), (state, _) => state.delete(fixture.name))
          expect open(fixture.name) != id and latest(fixture.name, id) is none
        }
        :take_turn(fixture) => {
          id = open(fixture.name)
          expect latest(fixture.name, id)?.segments == (published.get(id) else [])
        }
      }
    }
  }
}

test "the cache holds as many of the very largest matches as README.md says that the memory does" {
  set_time_limit(120s)
  var largest = Timeline.new()
  for index in 0..segment.max_segments {
    largest.push(clip(1, List.filled_by(min(index, segment.max_needs), need => need)))
  }

  timeline = Frozen.of(largest)
  weight = bytes.memory_size(timeline) else panic("tags can be measured")
  for (mebibytes, count) in [(256, 2), (384, 7)] {
    var cache = Cache.new(mebibytes << 20)
    for id in 0..count { cache.put(id, timeline, weight) }
    expect cache.by_match.size() == count
  }
}
