// Checks that a pause holds back scores and segments, though the server is slow to read it.
import exec
import net
import random
import tasks
import ./harness {
  as_publisher, ask, connect, free_ports, Ports, publish, publish_copies, read_line, start_server,
  stop_server, upload,
}
import ./samples { highlights_match }

// The system only tells the server when a line arrived to within one of its ticks.
const tick_ms = 10

// A segment that comes this soon after a PAUSE may have crossed with it.
const crossing_ms = 250

// A line that a fan sends, and when.
data Press { at_ms: Int, line: Text }

fn pause(at_ms: Int) -> Press { Press { at_ms, line: "PAUSE" } }
fn play(at_ms: Int) -> Press { Press { at_ms, line: "PLAY" } }

fn main() {
  ports = free_ports()
  server = start_server(ports, memory: none)
  publish_copies(ports.publishers, highlights_match(duration_ms: 2_000), 1)
  as_publisher(ports.publishers, camera => {
    publish(edit camera, "g", ["2000 0 - 1-0", "2000 0 - 2-0", "2000 0 - -"], "video")
    ask(edit camera, "OPEN l", "OK 0")
    upload(edit camera, "l 0 500 0 - -", "video")
  })

  press_at_random(server, ports.viewers)
  pause_as_crowd_asks(ports)
  stop_server(server)
}

// Whatever holds a server up, it's no worse than being stopped. Fans press before, during and after
// that, and some press twice in a row. Each ends by playing, so they all get both scores.
fn press_at_random(server: exec.Child, port: net.Port) {
  (_, score_counts) = tasks.all(
    () => {
      for (running, stopped) in [(1_200ms, 1_500ms), (700ms, 1_200ms), (500ms, 100ms)] {
        _ = tasks.sleep(running)
        :done = Exec.signal(server, :stop, false) else panic("the server can't be stopped")
        _ = tasks.sleep(stopped)
        :done = Exec.signal(server, :cont, false) else panic("the server can't carry on")
      }
    },
    () => tasks.map_index(200, seed => {
      var rng = random.new(seed)
      times_ms = List.filled_by(2 + rng.below(5), _ => 800 + rng.below(4_500)).sorted()
      presses = List.filled_by(times_ms.size, at => {
        if at == times_ms.size - 1 or rng.below(3) == 0 {
          play(times_ms[at])
        } else {
          pause(times_ms[at])
        }
      })

      watch(port, "WATCH g 60000", presses)
    }),
  )

  if score_counts.any(count => count != 2) { panic("a fan didn't get both scores") }
}

// A thousand fans who are already connected ask for a match of 50,000 segments, just as three
// others pause.
fn pause_as_crowd_asks(ports: Ports) {
  var crowd = List.filled_by(1_000, _ => connect(ports.viewers))
  _ = tasks.sleep(2s)
  (_, no_play, short_pause, live, _) = tasks.all(
    () => {
      _ = tasks.sleep(1_480ms)
      for edit fan in crowd { fan.connection.send("WATCH m0 600000\n") }
    },
    () => watch(ports.viewers, "WATCH g 60000", [pause(1_500)], until_ms: 6_000),
    () => watch(ports.viewers, "WATCH g 60000", [pause(1_500), play(2_500)]),
    () => watch(ports.viewers, "WATCH l 0", [pause(1_580), play(6_000)]),
    () => as_publisher(ports.publishers, camera => {
      _ = tasks.sleep(1_900ms)
      upload(edit camera, "l 1 500 0 - -", "video")
      ask(edit camera, "END l", "OK")
    }),
  )

  if no_play != 0 or short_pause != 2 or live != 0 { panic("a fan got the wrong number of scores") }
}

// Watches to the end, or until that time, and returns how many scores came. Each has to wait for
// its footage to play, and no segment may come in a pause.
fn watch(port: net.Port, request: Str, presses: [Press], until_ms: Int? = none) -> Int {
  began = Clock.monotonic()
  var fan = connect(port), coming = copy presses, screen = Screen {}
  fan.connection.send("{request}\n")
  loop {
    next_ms = coming.first()?.at_ms else until_ms else 60_000
    timeout = Duration.from_ms(next_ms - ms_since(began))
    if fan.connection.wait_for_input_or(tasks.Notify.new(), timeout, () => false) is :timed_out {
      if coming.is_empty() and until_ms is not none { return screen.score_count }
      if coming.is_empty() { panic("the stream didn't carry on") }

      // The picture is taken to have played for as long as it could have.
      line = coming.remove(0).line
      if line == "PLAY" { screen.play(ms_since(began)) }
      fan.connection.send("{line}\n")
      fan.connection.flush()
      if line == "PAUSE" {
        screen.paused_at_ms = screen.paused_at_ms else ms_since(began)
      }

      continue
    }

    line = read_line(edit fan.connection)
    match line.words().list() {
      ["SEGMENT", index, _, duration, ..] => {
        screen.receive(duration.to_int() else panic("it's a number"), ms_since(began))
        _ = fan.connection.read_exact("video".size)
        fan.connection.send("GOT {index}\n")
      }
      ["SCORE", ..] => screen.check_score(ms_since(began))
      ["END"] => return screen.score_count
      else => {}
    }
  }
}

fn ms_since(began: MonotonicTime) -> Int { (Clock.monotonic() - began).ms() }

// A fan's picture, in a match whose scores are in its first segments.
data Screen {
  paused_at_ms: Int? = none,
  paused_ms: Int = 0,
  pause_count: Int = 0,
  ends_ms: List<Int> = [],  // how long the picture will have run when each segment ends
  score_count: Int = 0,
}

fn Screen.run_ms(self, now_ms: Int) -> Int { (@paused_at_ms else now_ms) - @paused_ms }

fn Screen.play(edit self, now_ms: Int) {
  @paused_ms += now_ms - (@paused_at_ms.take() else return)
  @pause_count += 1
}

fn Screen.receive(edit self, duration_ms: Int, now_ms: Int) {
  if @paused_at_ms is some(at_ms) and now_ms > at_ms + crossing_ms {
    panic("a fan who paused at {at_ms} was sent a segment at {now_ms}")
  }

  @ends_ms.push(max(@ends_ms.last() else 0, @run_ms(now_ms)) + duration_ms)
}

fn Screen.check_score(edit self, now_ms: Int) {
  left_ms = @ends_ms[@score_count] - @run_ms(now_ms)
  if left_ms > tick_ms * (1 + @pause_count) {
    panic("a score came at {now_ms}, with {left_ms} ms of its footage still to play")
  }

  @score_count += 1
}
