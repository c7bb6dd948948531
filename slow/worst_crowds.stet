// Checks that no crowd stops a fan's picture, at each of README.md's memory figures. It takes over
// a minute and all of the cores, so the gate leaves it out. README.md says how to run it.
import net
import random
import tasks
import /test/crowds { confirm_until_canceled }
import /test/harness {
  connect, free_ports, keep_uploading, publish_copies, resume_request, with_server,
}
import /test/pictures { publish_short_match, watch_short_match }
import /test/samples { full_size_footage, max_segments, most_needs_match }

fn main() {
  ports = free_ports()
  full_size = full_size_footage()
  tags = most_needs_match()
  var published_count = 0
  for (mebibytes, match_count) in [(256, 2), (384, 7)] {
    with_server(ports, memory: "{mebibytes}M", () => {
      if published_count == 0 { publish_short_match(ports.publishers, full_size) }
      first = replace(edit published_count, match_count)
      publish_copies(ports.publishers, tags, match_count - first, first)

      tasks.cancel_when(
        () => {
          _ = tasks.sleep(3s)
          _ = tasks.all(
            () => watch_short_match(ports.viewers),
            () => keep_uploading(ports.publishers, "busy", full_size, 12s),
          )
        },
        () => tasks.each_index(mebibytes * 7 / 8 - 1, seed => {
          watch_at_random(ports.viewers, seed, match_count) catch e {
            panic("a fan can't ask: {e}")
          }
        }),
      )
    })
  }
}

fn watch_at_random(port: net.Port, seed: Int, match_count: Int) {
  var rng = random.new(seed), fan = connect(port)
  name = "m{rng.below(match_count)}"
  deadline_ms = 1 << (17 + rng.below(15))
  request = if rng.below(2) == 0 {
    "WATCH {name} {deadline_ms}"
  } else {
    resume_request(name, deadline_ms, "0-{rng.below(max_segments / 2)}")
  }

  fan.connection.send("{request}\n")
  confirm_until_canceled(edit fan.connection)
}
