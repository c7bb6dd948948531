// Scenes of a fan who sends PAUSE and PLAY.
import net
import tasks
import server/listener
import server/scenarios { wait }
import /src/samples { upload }
import ./recording { is_quiet_for }
import ./scripted_fan { act_out, ms_since, rounded, skips }
import ./stage { open_match, resume, send, with_server }

with scenarios

// Runs a scenario on a match of thirty seconds that has ended, with six highlights.
fn with_highlights(scenario: fn()) {
  with_server(() => {
    open_match(List.filled_by(30, index => match index {
      2 | 4 | 6 | 8 | 10 => "1000 5 - -"
      14 => "1000 9 - -"
      else => "1000 0 - -"
    }))

    expect send("camera", "END final\n") == "OK\n"
    scenario()
  })
}

const two_second_pause = "500 PAUSE, 2500 PLAY"

test "a pause that the plan has time for only puts it off, and a second PAUSE or PLAY does nothing" {
  (request, first_skip) = each(("WATCH final 9500\n", 0), (resume(9_500, "0", 0), 1))
  script = each(two_second_pause, "200 PLAY, 500 PAUSE, 1500 PAUSE, 2500 PLAY")
  list = skips([(first_skip, 1), (3, 3), (5, 5), (7, 7), (9, 9), (11, 13), (15, 28)])
  with_highlights(() => {
    expect act_out(request, script).timed()
      == "0: JOIN 9500; PLAN 2,4,6,8,10,14; 2; 4; 3000: 6; 4000: 8; 5000: 10; 6000: 14; "
        + "7000: {list}; LIVE 29; 29; 9000: END"
  })
}

test "a PAUSE and a PLAY that come together put nothing off, on a server that's free to hear them" {
  with_highlights(() => {
    expect act_out("WATCH final 9500\n", "900 PAUSE\nPLAY, 1500 PAUSE\nPLAY\nPAUSE\nPLAY")
      .timed()
      .starts_with("0: JOIN 9500; PLAN 2,4,6,8,10,14; 2; 4; 1000: 6; 2000: 8; 3000: 10; ")
  })
}

test "a PAUSE that comes just as a segment is due lasts no longer for that" {
  script = "{each(995..1_005)} PAUSE, 1500 PLAY"
  with_highlights(() => {
    (_, seen) = act_out("WATCH final 9500\n", script).timed().cut_text("6; ")
    expect seen is some(rest) and (rest.starts_with("2500: 8; ") or rest.starts_with("2510: 8; "))
  })
}

test "a pause can cost highlights" {
  with_highlights(() => {
    expect act_out("WATCH final 6500\n", two_second_pause).timed()
      == "0: JOIN 6500; PLAN 2,4,6,8,10,14; 2; 4; 3000: PLAN 6,14; 6; 4000: 14; "
        + "5000: {skips([(0, 1), (3, 3), (5, 5), (7, 13), (15, 28)])}; LIVE 29; 29; 7000: END"
  })
}

test "a pause can make a fan late" {
  with_highlights(() => {
    expect act_out("WATCH final 3500\n", two_second_pause).timed()
      == "0: JOIN 3500; PLAN 2,4,14; 2; 4; 3000: LATE 5000; 14; "
        + "4000: {skips([(0, 1), (3, 3), (5, 13), (15, 28)])}; LIVE 29; 29; 6000: END"
  })
}

test "a segment that's confirmed in a pause begins to play at the PLAY" {
  with_highlights(() => {
    expect act_out("WATCH final 9500\n", "100 PAUSE, 200 GOT 2, 1200 PLAY")
      .timed()
      .starts_with("0: JOIN 9500; PLAN 2,4,6,8,10,14; 2; 1200: 4; 2200: 6; ")
  })
}

test "the end waits for a pause" {
  with_highlights(() => {
    // The second LATE is for the time that the first download took.
    expect act_out("WATCH final 0\n", "1500 PAUSE, 3500 PLAY").timed()
      == "0: LATE 1000; PLAN 14; 14; LATE 1000; {skips([(0, 13), (15, 28)])}; LIVE 29; 29; "
        + "4000: END"
  })
}

test "a score waits for a pause, unless its footage has finished" {
  (script, rest) = each(
    ("900 PAUSE, 5000 PLAY", "5100: SCORE 0 1-0; 6100: SCORE 1 2-0; END"),
    ("1100 PAUSE, 5000 PLAY", "1000: SCORE 0 1-0; 5900: SCORE 1 2-0; END"),
  )
  with_server(() => {
    open_match(["1000 0 - 1-0", "1000 0 - 2-0"])
    expect send("camera", "END final\n") == "OK\n"
    expect act_out("WATCH final 1500\n", script).timed()
      == "0: JOIN 1500; PLAN 0; 0; LIVE 1; 1; {rest}"
  })
}

test "a live fan who pauses stays live within the allowance, and catches up again beyond it" {
  one_a_second = List.filled_by(10, i => "{4_000 + i * 1_000}: {3 + i}").join("; ")
  (newest, rest) = each(
    (12, "3000: 1; 2; {one_a_second}; 15000: END"),
    (13, "3000: JOIN 3000; {skips([(1, 12)])}; LIVE 13; 13; 4000: END"),
    (0, "2000: END"),  // They have seen everything, so the pause has nothing to hold back.
  )
  uploads = List.filled_by(newest, i => upload(i + 1, "1000 0 - -")).join("")
  with_server(() => {
    open_match(["1000 0 - -"])
    (_, seen) = tasks.all(
      () => {
        wait(2s)
        expect send("camera", "{uploads}END final\n") == "OK\n".repeat(newest + 1)
      },
      () => act_out("WATCH final 0\n", "1500 PAUSE, 3000 PLAY").timed(),
    )

    expect seen == "0: JOIN 0; LIVE 0; 0; {rest}"
  })
}

test "PAUSE and PLAY take no more words, and only follow a request to watch" {
  word = each("PAUSE", "PLAY")
  with_highlights(() => {
    expect act_out("WATCH final 9500\n", "500 {word} 2").timed().ends_with("; 2; 4; 500: ERR bad")
    for connection in ["stranger", "camera"] { expect send(connection, "{word}\n") == "ERR bad\n" }
  })
}

test "a single pause may last up to an hour, and a GOT is still due in five minutes" {
  (script, rest) = each(
    ("500 PAUSE, 600500 PLAY", "4; 601000: LATE 603000; PLAN 14; 14; "),
    ("500 PAUSE", "4; 3600500: ERR stalled"),
    ("500 PAUSE, 3000000 PAUSE", "4; 3600500: ERR stalled"),
    ("500 PAUSE, 3600400 PLAY, 3600500 PAUSE, 7200400 PLAY", "4; 7200800: LATE 7202800; "),
    ("500 PAUSE, 400000 GOT 4", "4; 300000: ERR stalled"),
  )
  with_highlights(() => {
    expect act_out("WATCH final 9500\n", script)
      .timed()
      .starts_with("0: JOIN 9500; PLAN 2,4,6,8,10,14; 2; {rest}")

    // The pause went with its connection.
    expect act_out(resume(0, "14", 14)).untimed().ends_with("LIVE 29; 29; END")
  })
}

test "a paused fan is told at once when the match is deleted" {
  with_highlights(() => {
    (_, seen) = tasks.all(
      () => {
        wait(1m)
        expect send("camera", "DELETE final\n") == "OK\n"
      },
      () => act_out("WATCH final 9500\n", "500 PAUSE").timed(),
    )

    expect seen.ends_with("; 2; 4; 60000: ERR missing")
  })
}

test "a PAUSE that's sent along with the WATCH follows its answer" {
  with_highlights(() => {
    expect act_out("WATCH final 700000\nPAUSE\n", "600000 PLAY")
      .timed()
      .starts_with("0: JOIN 700000; PLAN 2,4,6,8,10,14; 2; 600000: 4; 601000: 6; ")
  })
}

// ## While the server is held up in a download

const large_size = 2_000_000

// A fan confirms a goal of a second, and then reads nothing of the large segment that follows it.
// So the server is held up in sending that. `scenario` gets the time of the WATCH too.
fn with_large_download(
  scenario: fn(edit listener.Connection, MonotonicTime) fails listener.EndReason,
) {
  video = "x".repeat(large_size)
  with_server(() => {
    open_match(["1000 0 - 1-0"])
    expect send("camera", upload(1, "1000 9 - -", video)) == "OK\n"
    expect send("camera", upload(2, "1000 0 - -") + "END final\n") == "OK\nOK\n"

    socket = net.connect("127.0.0.1", scenarios.port)
    var fan = listener.wrap_outgoing(socket.id(), 2h)
    began = Clock.monotonic()
    fan.send("WATCH final 60000\n")
    while fan.read_line(1_024) != "<video 0>" {}
    fan.send("GOT 0\n")
    expect fan.read_line(1_024).starts_with("SEGMENT 1 ")
    scenario(edit fan, began)
  })
}

fn send_at(edit fan: listener.Connection, time: MonotonicTime, text: Str) {
  wait(time - Clock.monotonic())
  fan.send(text)
  fan.flush()
}

test "a pause counts from when it arrives, though the server is held up in a download" {
  set_time_limit(120s)
  (first, second) = each(("", "PAUSE\n"), ("PAU", "SE\r\n"), ("PLAY\n".repeat(1_000), "PAUSE\n"))
  is_over_first = each(true, false)
  with_large_download((fan, began) => {
    send_at(edit fan, began + 200ms, first)
    send_at(edit fan, began + 500ms, second)
    if is_over_first { send_at(edit fan, began + 2_500ms, "PLAY\n") } else { wait(1s) }

    expect fan.read_exact(large_size).all(byte => byte == 'x')
    fan.send("GOT 1\n")
    if not is_over_first {
      expect is_quiet_for(edit fan, 2_500 - ms_since(began))
      fan.send("PLAY\n")
    }

    for line in ["SCORE 0 1-0", "LIVE 2"] {
      expect fan.read_line(1_024) == line and rounded(ms_since(began)) == 3_000
    }
  })
}

test "a GOT or a bad line that comes in a download is only answered after it" {
  set_time_limit(120s)
  (line, reply) = each(
    ("GOT 1\n", "LIVE 2"),
    ("GOT 1\nGOT 1\n", "ERR bad"),
    ("PAUSE 2\n", "ERR bad"),
    ("x".repeat(10_000), "ERR bad"),
  )
  with_large_download((fan, began) => {
    send_at(edit fan, began + 500ms, line)
    wait(2s)
    expect fan.read_exact(large_size).all(byte => byte == 'x')
    expect fan.read_line(1_024) == "SCORE 0 1-0" and fan.read_line(1_024) == reply
  })
}

test "a fan who has stopped sending still gets the download that's under way" {
  set_time_limit(120s)
  with_large_download((fan, _) => {
    Net.shutdown(fan.socket)
    wait(1s)
    expect fan.read_exact(large_size).all(byte => byte == 'x')
  })
}

test "a pause whose hour runs out in a download ends the stream after it" {
  set_time_limit(120s)
  with_large_download((fan, began) => {
    send_at(edit fan, began + 500ms, "PAUSE\n")
    for _ in 0..16 {
      wait(4m)
      _ = fan.read_exact(100_000)
    }

    send_at(edit fan, began + 65m, "PLAY\n")
    expect fan.read_exact(large_size - 1_600_000).all(byte => byte == 'x')
    expect fan.read_line(1_024) == "ERR stalled"
  })
}
