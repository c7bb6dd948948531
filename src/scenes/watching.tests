// Scenes of a fan who sends WATCH.
import tasks
import server/scenarios { wait, write_bytes }
import /src/samples { delivery, upload }
import ./scripted_fan { act_out, skips }
import ./stage { fan_sends, open_match, seconds_since, send, sign_in, with_server }

with scenarios

// ## Catching up

test "a late viewer sees the foul and the goal, then the score, and follows live to the end" {
  with_server(() => {
    open_match(["10000 0 - -", "10000 0 - -", "10000 0 0 1-0", "10000 0 - -", "10000 0 - -"])
    began = Clock.monotonic()
    expect fan_sends("WATCH final 25000\n") == "JOIN 25000\nPLAN 0,2\n{delivery(0)}"
    expect fan_sends("GOT 0\n") == delivery(2)
    expect fan_sends("GOT 2\n")
      == "SKIPPED 1 1 10000 20000\nSKIPPED 3 3 30000 40000\nLIVE 4\n{delivery(4)}"
    expect seconds_since(began) == 10
    expect fan_sends("GOT 4\n") == "SCORE 2 1-0\n"
    expect seconds_since(began) == 20

    expect send("camera", upload(5, "10000 0 - 1-1") + "END final\n") == "OK\nOK\n"
    expect fan_sends("") == delivery(5)
    expect fan_sends("GOT 5\n") == "SCORE 5 1-1\nEND\n"
    expect seconds_since(began) == 40
  })
}

test "all of the spare time goes to the backlog once a match has ended" {
  (last_request, coming) = each(("MATCHES\n", "0-2"), ("END final\n", "0-3"))
  with_server(() => {
    open_match(List.filled(9, "10000 1 - -"))
    expect send("camera", last_request).starts_with("OK")
    expect fan_sends("WATCH final 40000\n") == "JOIN 40000\nPLAN {coming}\n{delivery(0)}"
  })
}

test "a goal whose lead-up was already skipped is reported as missed, without its score" {
  with_server(() => {
    open_match(["10000 1 - -", "10000 1 - -"])
    expect fan_sends("WATCH final 0\n") == "JOIN 0\nSKIPPED 0 0 0 10000\nLIVE 1\n{delivery(1)}"
    expect send("camera", upload(2, "10000 1 0 1-0") + "END final\n") == "OK\nOK\n"
    expect fan_sends("GOT 1\n") == "SKIPPED 2 2 20000 30000\nMISSED 2\n"
    expect fan_sends("") == "END\n"
  })
}

test "needs may be out of order and repeated, and their own needs are played too" {
  tags = ["100 0 - -", "100 0 - -", "100 0 - -", "100 0 2,0,2 -", "100 0 - -", "100 0 3 1-0"]
  with_server(() => {
    open_match(tags)
    expect send("camera", "END final\n") == "OK\n"
    expect act_out("WATCH final 60000\n", expected: index => delivery(index, 100)).timed()
      == "0: JOIN 60000; PLAN 0,2-3; 0; 2; 100: 3; "
        + "200: SKIPPED 1 1 100 200; SKIPPED 4 4 400 500; LIVE 5; 5; 400: SCORE 5 1-0; END"
  })
}

test "a match that ended with no segments is over at once, and can't be resumed" {
  with_server(() => {
    open_match([])
    expect send("camera", "END final\n") == "OK\n"
    expect act_out("WATCH final 5000\n").timed() == "0: JOIN 5000; LIVE 0; END"
    expect fan_sends("RESUME final 0 0 {"0".repeat(64)}\n") == "ERR conflict\n"
  })
}

// ## Turns

test "a viewer's turns go by the same tags when nothing is published between them" {
  with_server(() => {
    open_match(List.filled(3, "1000 9 - -"))
    expect send("camera", "END final\n") == "OK\n"
    expect fan_sends("WATCH final 2000\n") == "JOIN 2000\nPLAN 0-1\n{delivery(0, 1_000)}"
    expect fan_sends("GOT 0\n").ends_with(delivery(1, 1_000))
    expect fan_sends("GOT 1\n") == "LIVE 2\n{delivery(2, 1_000)}"
    expect fan_sends("GOT 2\n") == "END\n"
  })
}

test "viewers get their own match's tags, and not those of one that was watched before" {
  with_server(() => {
    open_match(["5000 1 - -"])
    expect send("early", "WATCH final 0\n").starts_with("JOIN 0\nLIVE 0\nSEGMENT 0 0 5000 ")

    (before, name) = each(("END final", "derby"), ("DELETE final", "final"))
    expect send("camera", "{before}\nOPEN {name}\n{upload(0, "10000 1 - -", name: name)}")
      == "OK\nOK 0\nOK\n"
    expect fan_sends("WATCH {name} 0\n") == "JOIN 0\nLIVE 0\n{delivery(0)}"
  })
}

test "fans of a long match who ask together take turns, and each is answered before their PAUSE" {
  set_time_limit(120s)
  count = 5_001
  with_server(() => {
    sign_in("camera")
    expect send("camera", "OPEN final\n") == "OK 0\n"
    for batch in List.filled_by(count, index => upload(index, "1000 5 - -")).chunks(200) {
      expect write_bytes("camera", batch.join(""), 1m).bytes() == "OK\n".repeat(batch.size)
    }

    expect send("camera", "END final\n") == "OK\n"
    seen = tasks.map_index(3, _ => act_out("WATCH final 4500\nPAUSE\n", "1000 PLAY").timed())
    expect seen.all(lines => {
      lines
        == "0: JOIN 4500; PLAN 0-3; 0; 1000: PLAN 1-2; 1; 2000: 2; "
          + "3000: {skips([(3, count - 2)])}; LIVE 5000; 5000; 5000: END"
    })
  })
}

// ## Stalls

test "a stalled download holds back its score, and the viewer is told the later time" {
  with_server(() => {
    open_match(["10000 0 - 1-0", "10000 9 - -", "10000 0 - -"])
    expect fan_sends("WATCH final 21000\n") == "JOIN 21000\nPLAN 0-1\n{delivery(0)}"
    wait(30s)
    expect send("fan", "") == ""

    (late, rest) = fan_sends("GOT 0\n").cut('\n')
    expect late.strip_prefix("LATE ")?.to_int() is some(join_ms) and 51_000 <= join_ms < 51_500
    expect rest == delivery(1)
    expect fan_sends("GOT 1\n") == "SCORE 0 1-0\nLIVE 2\n{delivery(2)}"
  })
}

test "a viewer waits through half-time, but is dropped after five minutes of a stall" {
  with_server(() => {
    open_match([])
    expect fan_sends("WATCH final 1000\n") == "JOIN 1000\nLIVE 0\n"
    wait(20m)
    began = Clock.monotonic()
    expect send("camera", upload(0, "10000 1 - -")) == "OK\n"
    expect fan_sends("") == delivery(0)
    expect fan_sends("") == "ERR stalled\n"
    expect seconds_since(began) == 300
  })
}

// Publishes segments of a second up to `newest`, while a live fan holds back their first GOT.
fn stall_until(newest: Int) {
  open_match(["1000 0 - -"])
  expect fan_sends("WATCH final 0\n") == "JOIN 0\nLIVE 0\n{delivery(0, 1_000)}"
  for index in 1..=newest { expect send("camera", upload(index, "1000 0 - -")) == "OK\n" }
}

test "a live viewer whose backlog is ten seconds plus the longest segment skips nothing" {
  with_server(() => {
    stall_until(12)
    for index in 1..=12 {
      expect fan_sends("GOT {index - 1}\n") == delivery(index, 1_000)
    }
  })
}

test "a live viewer whose backlog is any longer catches up again" {
  with_server(() => {
    stall_until(13)
    (join, rest) = fan_sends("GOT 0\n").cut('\n')
    expect join.starts_with("JOIN ")
    expect rest == "SKIPPED 1 12 1000 13000\nLIVE 13\n{delivery(13, 1_000)}"
  })
}

test "a stall partway through a GOT is like any other, and holds back no earlier score" {
  with_server(() => {
    open_match(["10000 0 - 1-0", "10000 0 - -"])
    began = Clock.monotonic()
    expect fan_sends("WATCH final 20000\n") == "JOIN 20000\nPLAN 0\n{delivery(0)}"
    expect fan_sends("GOT 0\n") == "LIVE 1\n{delivery(1)}"
    expect fan_sends("GO") == "SCORE 0 1-0\n"
    expect seconds_since(began) == 10
    expect fan_sends("") == "ERR stalled\n"
    expect seconds_since(began) == 300
  })
}

// ## A viewer's lines

test "a viewer can only watch a match that exists, and confirm what was sent" {
  with_server(() => {
    open_match(["10000 1 - 1-0"])
    expect send("lost", "WATCH derby 0\n") == "ERR missing\n"
    expect fan_sends("WATCH final 0\n") == "JOIN 0\nLIVE 0\n{delivery(0)}"
    expect fan_sends(each("GOT 1\n", "GOT 0\nGOT 0\n", "END final\n", "x".repeat(2_000)))
      == "ERR bad\n"
  })
}

test "a viewer's lines may end in CR LF" {
  with_server(() => {
    open_match(["10000 1 - 1-0"])
    expect fan_sends("WATCH final 0\r\n") == "JOIN 0\nLIVE 0\n{delivery(0)}"
    expect fan_sends("GOT 0\r\n") == "SCORE 0 1-0\n"
  })
}
