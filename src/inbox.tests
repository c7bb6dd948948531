import ./earliest { tick_ms }
import ./samples { goal }

// A goal of ten seconds began to play at 0. Returns when its score is due.
fn due_ms_after(reads: [(Str, Arrival)]) -> Int? {
  var inbox = Inbox.new()
  inbox.earliest.note_free_time(2s)
  inbox.player.begin_download(0, goal(), 0)
  expect inbox.player.finish_download(0, 0)
  for (input, arrival) in reads { inbox.hear(input, arrival) }
  inbox.player.next_change_ms(reads.last()?.1.read_ms else 0)
}

// The core was free until 2000, and then held up until 5000. The newest input came at 4000.
const late = Arrival { read_ms: 5_000, age_ms: 1_000, is_all: true }

const play_at_6000 = ("PLAY\n", Arrival { read_ms: 6_000, age_ms: 0, is_all: true })

test "a PAUSE that's read late counts from when it arrived, if the system can tell" {
  expect due_ms_after([(each("PAUSE\n", "PLAY\nPAUSE\n"), late), play_at_6000]) == 12_000 + tick_ms
}

test "otherwise it counts from when the core was last free, and a PLAY from when it's read" {
  first = each(
    ("PAUSE\nGOT 1\n", late),
    ("PAUSE\nPL\nPAUSE\n", late),
    ("PAUSE\n", Arrival { ..late, age_ms: none }),
    ("PAUSE\n", Arrival { ..late, is_all: false }),
  )
  expect due_ms_after([first, play_at_6000]) == 14_000
  expect due_ms_after([("PAUSE\nPLAY\n".repeat(each(1, 50)), late)]) == 13_000
}
