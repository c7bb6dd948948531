// These tests run the real main on a simulated network, disk and clock.
import net
import tasks
import server/listener
import server/scenarios {
  checkpoint, connect_to, kill, power_loss, run_command, send_sigterm, set_disk_fault, start, wait,
  write_bytes,
}
import ./audience { Publication }
import ./recording { Break, Drop, is_quiet_for, Ticket }
import ./samples { checksum, clip, delivery, footage_of, goal, tags_of, upload }
import ./scripted_fan { act_out, ms_since, rounded, skips }
import ./segment { Segment }

with scenarios

const token = "0123456789abcdef0123456789abcdef"

fn with_server(scenario: fn()) {
  scenarios.run(
    main,
    settings: ["PUBLISHERS=studio:{token}", "--listen", "127.0.0.1:8090"],
    scenario,
  )
}

// Sends text on the named connection, which stays open, and returns what arrives within a second.
fn send(connection: Str, text: Str) -> Text {
  write_bytes(connection, text, 1s).bytes().utf8_lossy()
}

fn sign_in(connection: Str) { expect send(connection, "AUTH {token}\n") == "OK\n" }

// Opens the match "final" on the connection "camera", and publishes a segment for each of `tags`.
fn open_match(tags: [Str]) {
  sign_in("camera")
  var requests = "OPEN final\n"
  for index, each_tags in tags { requests.add(upload(index, each_tags)) }
  expect write_bytes("camera", requests, 1m).bytes().utf8_lossy()
    == "OK 0\n" + "OK\n".repeat(tags.size)
}

// Asks on a new connection how many segments "final" has.
fn reopen_match() -> Text {
  sign_in("editor")
  send("editor", "OPEN final\n")
}

test "only a client that has sent the token may publish" {
  with_server(() => {
    sign_in("camera")
    request = each(
      "OPEN final\n",
      "END final\n",
      "DELETE final\n",
      upload(0, "1 1 - -"),
      "AUTH guess\nOPEN final\n",
    )
    reply = write_bytes("stranger", request, 1s)
    expect reply.bytes() == "ERR denied\n"
    expect reply.is_closed()
  })
}

test "opening a match or sending a segment twice is harmless" {
  with_server(() => {
    open_match(["2000 1 - -", "2000 1 0 1-0"])
    expect send("camera", upload(0, "2000 1 - -")) == "OK\n"
    expect reopen_match() == "OK 2\n"
  })
}

test "a segment that fails a check isn't published" {
  (request, reason) = each(
    (upload(1, "2000 1 - -").replace("<video", "<vidEo"), "checksum"),
    (upload(1, "2000 1 1 -"), "needs"),
    (upload(1, "2000 1 0,2 -"), "needs"),
    (upload(2, "2000 1 - -"), "gap"),
    (upload(0, "2000 2 - -"), "conflict"),
    (upload(1, "2000 1 - -", name: "friendly"), "missing"),
  )
  with_server(() => {
    open_match(["2000 1 - -"])
    expect send("camera", request) == "ERR {reason}\n"
    expect reopen_match() == "OK 1\n"
  })
}

test "a match that has ended takes no new segments" {
  with_server(() => {
    open_match(["2000 1 - -"])
    expect send("camera", "END final\nEND final\n") == "OK\nOK\n"
    expect send("camera", each("OPEN final\n", upload(1, "2000 1 - -"))) == "ERR ended\n"
  })
}

test "anyone can list the matches, which shows no scores" {
  with_server(() => {
    expect send("fan", "MATCHES\n") == "OK 0\n"
    open_match(["2000 1 - -", "1500 1 - 1-0"])
    expect send("camera", "OPEN derby\nEND derby\n") == "OK 0\nOK\n"
    expect send("fan", "MATCHES\n") == "OK 2\nderby ended 0 0\nfinal live 2 3500\n"
  })
}

test "a long list of matches is whole, and as it was when it was asked for" {
  set_time_limit(120s)
  names = List.filled_by(1_500, number => number.zero_pad(64))
  with_server(() => {
    sign_in("camera")
    for batch in names.chunks(100) {
      expect write_bytes("camera", batch.map(name => "OPEN {name}\n").join(""), 1m).bytes()
        == "OK 0\n".repeat(100)
    }

    // The fan reads nothing yet, so the server is held up partway through the list.
    socket = net.connect("127.0.0.1", scenarios.port)
    var fan = listener.wrap_outgoing(socket.id(), 1m)
    fan.send("MATCHES\n")
    wait(1s)
    expect send("camera", "DELETE {names[1_499]}\nOPEN final\n") == "OK\nOK 0\n"

    expect fan.read_line(100) == "OK 1500"
    for name in names { expect fan.read_line(100) == "{name} live 0 0" }
  })
}

test "when two publishers send different segments for one index, only one succeeds" {
  with_server(() => {
    open_match([])
    for i in 0..2 { sign_in("camera-{i}") }
    replies = simulate(only: [], () => {
      tasks.map_index(2, i => send("camera-{i}", upload(0, "2000 {i} - -")))
    })

    expect replies.sorted() == ["ERR conflict\n", "OK\n"]
  })
}

test "a confirmed segment survives a power failure, and one that can't be saved isn't confirmed" {
  with_server(() => {
    open_match(["2000 1 - -"])
    set_disk_fault(:full)
    expect send("camera", upload(1, "2000 1 - -")) == "ERR down\n"
    set_disk_fault(:ok)
    power_loss()
    start([])
    expect reopen_match() == "OK 1\n"
  })
}

// Footage that's saved in two parts.
fn large_footage(fill: Str) -> Text { fill.repeat(state.part_size + 1) }

fn send_large(connection: Str, video: Str) -> Text {
  write_bytes(connection, upload(0, "10000 1 - -", video), 10m).bytes().utf8_lossy()
}

test "large uploads for one index take turns, and a wait doesn't count against their minute" {
  set_time_limit(120s)
  videos = ["a", "b", "a"].map(fill => large_footage(fill))
  with_server(() => {
    open_match([])
    for i in 0..3 { sign_in("camera-{i}") }
    set_disk_fault(:slow(20s))
    began = Clock.monotonic()
    replies = tasks.map_index(3, i => {
      wait(1s * i)
      send_large("camera-{i}", videos[i])
    })

    expect replies == ["OK\n", "ERR conflict\n", "OK\n"] and seconds_since(began) >= 40
    set_disk_fault(:ok)
    expect fan_sends("WATCH final 0\n") == "JOIN 0\nLIVE 0\n{delivery(0, footage: videos[0])}"
  })
}

test "a large upload that's cut short by a crash or a full disk leaves its index to another" {
  set_time_limit(120s)
  (first, second) = (large_footage("a"), large_footage("b"))
  with_server(() => {
    open_match([])
    if each(true, false) {
      set_disk_fault(:slow(2s))
      _ = tasks.all(
        () => send_large("camera", first),
        () => {
          wait(1s)
          kill()
        },
      )
    } else {
      set_disk_fault(:full)
      expect send_large("camera", first) == "ERR down\n"
    }

    set_disk_fault(:ok)
    start([])
    expect reopen_match() == "OK 0\n" and send_large("editor", second) == "OK\n"
    expect fan_sends("WATCH final 0\n") == "JOIN 0\nLIVE 0\n{delivery(0, footage: second)}"
  })
}

test "a large upload that trickles in still has only a minute" {
  with_server(() => {
    open_match([])
    expect send("camera", "SEGMENT final 0 10000 1 - - 1000000 {checksum("x")}\n") == ""
    for seconds in [20, 40, 60] {
      wait(20s)
      expect write_bytes("camera", "x".repeat(70_000), 1ms).is_closed() == (seconds == 60)
    }
  })
}

test "a match that takes several sweeps can be deleted, and its name used again" {
  with_server(() => {
    open_match(List.filled(300, "2000 1 - -"))
    expect send("camera", "DELETE final\n") == "OK\n"
    expect reopen_match() == "OK 0\n"
    expect fan_sends("WATCH final 0\n") == "JOIN 0\nLIVE 0\n"
  })
}

test "a DELETE that the store can't write gets ERR down" {
  with_server(() => {
    open_match(["2000 1 - -"])
    set_disk_fault(:error)
    expect send("camera", "DELETE final\n") == "ERR down\n"
  })
}

test "a bad line closes the connection, and the lines after it aren't run" {
  with_server(() => {
    reply = write_bytes("stranger", "{each("HELLO", "x".repeat(2_000))}\nOPEN final\n", 1s)
    expect reply.bytes() == "ERR bad\n"
    expect reply.is_closed()
  })
}

test "a shutdown doesn't wait for an idle client" {
  with_server(() => {
    sign_in("camera")
    since = checkpoint()
    send_sigterm()
    expect since.exit_codes() == [0]
    expect checkpoint().at - since.at < 1000
  })
}

// ## A port for publishers

// The connections "camera" and "editor" go to the publishers' port, and all others to the viewers'.
fn with_two_ports(scenario: fn()) {
  scenarios.run(
    main,
    settings: [
      "PUBLISHERS=studio:{token}",
      "--listen",
      "127.0.0.1:8090",
      "--publish",
      "127.0.0.1:9001",
    ],
    () => {
      for connection in ["camera", "editor"] { connect_to(connection, 9001) }
      scenario()
    },
  )
}

test "each port refuses the other's requests, and both list the matches" {
  (connection, request) = each(
    ("stranger", "AUTH {token}\n"),
    ("stranger", "END final\n"),
    ("editor", "WATCH final 0\n"),
    ("editor", "END final\n"),
    ("camera", "WATCH final 0\n"),
    ("editor", resume(0, "0", 0)),
    ("camera", resume(0, "2", 2).replace("final", "derby")),
  )
  with_two_ports(() => {
    open_match(["10000 0 - -"])
    reply = write_bytes(connection, request, 1s)
    expect reply.bytes() == "ERR denied\n" and reply.is_closed()

    connect_to("producer", 9001)
    for asker in ["producer", "fan"] {
      expect send(asker, "MATCHES\n") == "OK 1\nfinal live 1 10000\n"
    }
  })
}

type Attempt = auth | open | segment | end | delete | matches | watch | resume | got | pause | play

fn Attempt.text(self) -> Text {
  match self {
    :auth => "AUTH {token}\n"
    :open => "OPEN derby\n"
    :segment => upload(1, "10000 0 - -")
    :end => "END final\n"
    :delete => "DELETE final\n"
    :matches => "MATCHES\n"
    :watch => "WATCH final 0\n"
    :resume => resume(0, "0", 0)
    :got => "GOT 0\n"
    :pause => "PAUSE\n"
    :play => "PLAY\n"
  }
}

test "nothing that's sent to the viewers' port changes a match" (strangers: List<List<Attempt>>) {
  set_time_limit(120s)
  with_two_ports(() => {
    open_match(["10000 0 - -"])
    _ = tasks.map_index(
      strangers.size,
      i => send("stranger-{i}", strangers[i].map(attempt => attempt.text()).join("")),
    )

    expect send("camera", "MATCHES\n") == "OK 1\nfinal live 1 10000\n"
  })
}

test "a fan on one port follows what's published on the other, until a shutdown" {
  with_two_ports(() => {
    open_match(["10000 0 - -"])
    expect fan_sends("WATCH final 0\n") == "JOIN 0\nLIVE 0\n{delivery(0)}"
    expect send("camera", upload(1, "10000 0 - -")) == "OK\n"
    expect fan_sends("GOT 0\n") == delivery(1)

    since = checkpoint()
    send_sigterm()
    expect since.exit_codes() == [0]
    start([])
    wait(1s)  // `start` only waits for the first port.
    expect since.output().lines().sorted()
      == ["listening on 127.0.0.1:8090", "publishing on 127.0.0.1:9001"]
  })
}

test "fans who begin to watch as their match is deleted get all of its tags or none" {
  set_time_limit(120s)
  (heading, video) = delivery(1).cut('\n')
  lines = "JOIN 0\nSKIPPED 0 0 0 10000\nLIVE 1\n{heading}\n"
  endings = ["ERR missing\n", lines, "{lines}{video else ""}ERR missing\n"]
  with_two_ports(() => {
    open_match(["10000 0 - -", "10000 0 - -"])
    (_, replies) = simulate(
      only: [],
      () => tasks.all(
        () => send("camera", "DELETE final\n"),
        () => tasks.map_index(2, i => send("fan-{i}", "WATCH final 0\n")),
      ),
    )

    expect replies.all(reply => endings.has(reply))
  })
}

test "a malformed address exits with 2, and one that's in use with 1" {
  (addresses, exit_code) = each(
    ("--listen 127.0.0.1:9002 --publish nonsense", 2),
    ("--listen 127.0.0.1:9002 --publish 127.0.0.1:8090", 1),
    ("--listen 127.0.0.1:8090 --publish 127.0.0.1:9002", 1),
    ("--listen 127.0.0.1:9002 --publish 127.0.0.1:9002", 1),
  )
  with_server(() => {
    expect run_command("DATA=other {addresses}").exit_code == exit_code
  })
}

// ## Watching

// Sends text as the fan, and returns what arrives next, however long that takes.
fn fan_sends(text: Str) -> Text { write_bytes("fan", text, 10m).bytes().utf8_lossy() }

fn seconds_since(moment: MonotonicTime) -> Int { (Clock.monotonic() - moment).seconds() }

test "a late viewer sees the foul and the goal, then the score, and follows live to the end" {
  with_server(() => {
    open_match(["10000 0 - -", "10000 0 - -", "10000 0 0 1-0", "10000 0 - -", "10000 0 - -"])
    began = Clock.monotonic()
    expect fan_sends("WATCH final 25000\n") == "JOIN 25000\nPLAN 0,2\n{delivery(0)}"
    expect fan_sends("GOT 0\n") == delivery(2)
    expect fan_sends("GOT 2\n")
      == "SKIPPED 1 1 10000 20000\nSKIPPED 3 3 30000 40000\nLIVE 4\n{delivery(4)}"
    expect seconds_since(began) == 10
    expect fan_sends("GOT 4\n") == "SCORE 2 1-0\n"
    expect seconds_since(began) == 20

    expect send("camera", upload(5, "10000 0 - 1-1") + "END final\n") == "OK\nOK\n"
    expect fan_sends("") == delivery(5)
    expect fan_sends("GOT 5\n") == "SCORE 5 1-1\nEND\n"
    expect seconds_since(began) == 40
  })
}

test "all of the spare time goes to the backlog once a match has ended" {
  (last_request, coming) = each(("MATCHES\n", "0-2"), ("END final\n", "0-3"))
  with_server(() => {
    open_match(List.filled(9, "10000 1 - -"))
    expect send("camera", last_request).starts_with("OK")
    expect fan_sends("WATCH final 40000\n") == "JOIN 40000\nPLAN {coming}\n{delivery(0)}"
  })
}

test "a viewer's turns go by the same tags when nothing is published between them" {
  with_server(() => {
    open_match(List.filled(3, "1000 9 - -"))
    expect send("camera", "END final\n") == "OK\n"
    expect fan_sends("WATCH final 2000\n") == "JOIN 2000\nPLAN 0-1\n{delivery(0, 1_000)}"
    expect fan_sends("GOT 0\n").ends_with(delivery(1, 1_000))
    expect fan_sends("GOT 1\n") == "LIVE 2\n{delivery(2, 1_000)}"
    expect fan_sends("GOT 2\n") == "END\n"
  })
}

test "a stalled download holds back its score, and the viewer is told the later time" {
  with_server(() => {
    open_match(["10000 0 - 1-0", "10000 9 - -", "10000 0 - -"])
    expect fan_sends("WATCH final 21000\n") == "JOIN 21000\nPLAN 0-1\n{delivery(0)}"
    wait(30s)
    expect send("fan", "") == ""

    (late, rest) = fan_sends("GOT 0\n").cut('\n')
    expect late.strip_prefix("LATE ")?.to_int() is some(join_ms) and 51_000 <= join_ms < 51_500
    expect rest == delivery(1)
    expect fan_sends("GOT 1\n") == "SCORE 0 1-0\nLIVE 2\n{delivery(2)}"
  })
}

test "a goal whose lead-up was already skipped is reported as missed, without its score" {
  with_server(() => {
    open_match(["10000 1 - -", "10000 1 - -"])
    expect fan_sends("WATCH final 0\n") == "JOIN 0\nSKIPPED 0 0 0 10000\nLIVE 1\n{delivery(1)}"
    expect send("camera", upload(2, "10000 1 0 1-0") + "END final\n") == "OK\nOK\n"
    expect fan_sends("GOT 1\n") == "SKIPPED 2 2 20000 30000\nMISSED 2\n"
    expect fan_sends("") == "END\n"
  })
}

test "a viewer waits through half-time, but is dropped after five minutes of a stall" {
  with_server(() => {
    open_match([])
    expect fan_sends("WATCH final 1000\n") == "JOIN 1000\nLIVE 0\n"
    wait(20m)
    began = Clock.monotonic()
    expect send("camera", upload(0, "10000 1 - -")) == "OK\n"
    expect fan_sends("") == delivery(0)
    expect fan_sends("") == "ERR stalled\n"
    expect seconds_since(began) == 300
  })
}

// Publishes segments of a second up to `newest`, while a live fan holds back their first GOT.
fn stall_until(newest: Int) {
  open_match(["1000 0 - -"])
  expect fan_sends("WATCH final 0\n") == "JOIN 0\nLIVE 0\n{delivery(0, 1_000)}"
  for index in 1..=newest { expect send("camera", upload(index, "1000 0 - -")) == "OK\n" }
}

test "a live viewer whose backlog is ten seconds plus the longest segment skips nothing" {
  with_server(() => {
    stall_until(12)
    for index in 1..=12 {
      expect fan_sends("GOT {index - 1}\n") == delivery(index, 1_000)
    }
  })
}

test "a live viewer whose backlog is any longer catches up again" {
  with_server(() => {
    stall_until(13)
    (join, rest) = fan_sends("GOT 0\n").cut('\n')
    expect join.starts_with("JOIN ")
    expect rest == "SKIPPED 1 12 1000 13000\nLIVE 13\n{delivery(13, 1_000)}"
  })
}

test "a stall partway through a GOT is like any other, and holds back no earlier score" {
  with_server(() => {
    open_match(["10000 0 - 1-0", "10000 0 - -"])
    began = Clock.monotonic()
    expect fan_sends("WATCH final 20000\n") == "JOIN 20000\nPLAN 0\n{delivery(0)}"
    expect fan_sends("GOT 0\n") == "LIVE 1\n{delivery(1)}"
    expect fan_sends("GO") == "SCORE 0 1-0\n"
    expect seconds_since(began) == 10
    expect fan_sends("") == "ERR stalled\n"
    expect seconds_since(began) == 300
  })
}

test "a viewer can only watch a match that exists, and confirm what was sent" {
  with_server(() => {
    open_match(["10000 1 - 1-0"])
    expect send("lost", "WATCH derby 0\n") == "ERR missing\n"
    expect fan_sends("WATCH final 0\n") == "JOIN 0\nLIVE 0\n{delivery(0)}"
    expect fan_sends(each("GOT 1\n", "GOT 0\nGOT 0\n", "END final\n", "x".repeat(2_000)))
      == "ERR bad\n"
  })
}

test "a viewer's lines may end in CR LF" {
  with_server(() => {
    open_match(["10000 1 - 1-0"])
    expect fan_sends("WATCH final 0\r\n") == "JOIN 0\nLIVE 0\n{delivery(0)}"
    expect fan_sends("GOT 0\r\n") == "SCORE 0 1-0\n"
  })
}

test "deleting a match sends its viewers away, even if a new match takes its name" {
  with_server(() => {
    open_match(["10000 1 - 1-0"])
    expect fan_sends("WATCH final 0\n") == "JOIN 0\nLIVE 0\n{delivery(0)}"
    expect send("camera", "DELETE final\nDELETE final\nOPEN final\n") == "OK\nOK\nOK 0\n"
    expect fan_sends("") == "ERR missing\n"
  })
}

test "viewers get their own match's tags, and not those of one that was watched before" {
  with_server(() => {
    open_match(["5000 1 - -"])
    expect send("early", "WATCH final 0\n").starts_with("JOIN 0\nLIVE 0\nSEGMENT 0 0 5000 ")

    (before, name) = each(("END final", "derby"), ("DELETE final", "final"))
    expect send("camera", "{before}\nOPEN {name}\n{upload(0, "10000 1 - -", name: name)}")
      == "OK\nOK 0\nOK\n"
    expect fan_sends("WATCH {name} 0\n") == "JOIN 0\nLIVE 0\n{delivery(0)}"
  })
}

test "a viewer who is held up in a deleted match gets nothing of the one that takes its name" {
  video = "x".repeat(each(65_536, 1_000_000))  // They are held up in its last chunk, or its first.
  with_server(() => {
    open_match([])
    expect fan_sends("WATCH final 0\n") == "JOIN 0\nLIVE 0\n"
    expect send("camera", upload(0, "10000 1 - -", video)) == "OK\n"
    expect send("camera", "DELETE final\nOPEN final\n{upload(0, "10000 1 - -")}")
      == "OK\nOK 0\nOK\n"

    // They get all of the footage and the reason, or else just the start of the footage.
    reply = write_bytes("fan", "", 1s)
    whole = delivery(0, footage: video)
    expect reply.is_closed()
    if video.size == 65_536 {
      expect reply.bytes() == "{whole}ERR missing\n"
    } else {
      expect reply.bytes().size < whole.size and whole.bytes.starts_with(reply.bytes())
    }
  })
}

// ## Resuming

// The request of a fan who sends the checksum of the segment `last`.
fn resume(deadline_ms: Int, watched: Str, last: Int) -> Text {
  "RESUME final {deadline_ms} {watched} {checksum(footage_of(last))}\n"
}

fn thirty_seconds_tags(index: Int) -> Str {
  match index {
    3 => "1000 0 2 1-0"
    12 => "1000 0 8 2-0"
    15 => "1000 0 6 2-1"
    6 | 20 => "1000 5 - -"
    else => "1000 0 - -"
  }
}

// Runs a scenario on a match of thirty seconds, whose allowance is eleven.
fn with_thirty_seconds(has_ended: Bool = true, scenario: fn()) {
  with_server(() => {
    open_match(List.filled_by(30, thirty_seconds_tags))
    if has_ended { expect send("camera", "END final\n") == "OK\n" }
    scenario()
  })
}

test "a fan who resumes gets their score again, and catches up from where they were" {
  (watched, is_restarted) = each(("2-3,8", false), ("2,3,8", false), ("2-3,8", true))
  with_thirty_seconds(scenario: () => {
    if is_restarted {
      kill()
      start([])
    }

    expect act_out(resume(1_500, watched, 8)).untimed()
      == "SCORE 3 1-0; JOIN 1500; PLAN 12; 12; "
        + "{skips([(0, 1), (4, 7), (9, 11), (13, 28)])}; MISSED 15; LIVE 29; 29; SCORE 12 2-0; END"
  })
}

test "a fan who resumes is told the later time, or gets the highlights that are still to come" {
  with_thirty_seconds(scenario: () => {
    expect act_out(resume(0, "2-3,8", 8))
      .untimed()
      .starts_with("SCORE 3 1-0; LATE 1000; PLAN 12; 12; ")
    expect act_out(resume(9_000, "2-3,8", 8)).untimed()
      == "SCORE 3 1-0; JOIN 9000; PLAN 12,20; 12; 20; SCORE 12 2-0; "
        + "{skips([(0, 1), (4, 7), (9, 11), (13, 19)])}; MISSED 15; {skips([(21, 28)])}; "
        + "LIVE 29; 29; END"

    before_the_goal = act_out(resume(0, "2", 2)).untimed()
    expect before_the_goal.starts_with("LATE 5000; PLAN 3,6,8,12,15; 3; ")
    expect before_the_goal.count("SCORE 3 1-0") == 1
  })
}

test "a fan who resumes with a backlog of just the allowance is live at once" {
  deadline_ms = each(0, 600_000)
  rest = List.filled_by(12, i => "{18 + i}").join("; ")
  with_thirty_seconds(scenario: () => {
    expect act_out(resume(deadline_ms, "2-3,8,12,17", 17)).untimed()
      == "SCORE 12 2-0; JOIN {deadline_ms}; {skips([(0, 1), (4, 7), (9, 11), (13, 16)])}; "
        + "MISSED 15; LIVE 18; {rest}; END"
  })
}

test "a fan who resumes with any more backlog catches up" {
  with_thirty_seconds(scenario: () => {
    expect act_out(resume(0, "2-3,8,12,16", 16)).untimed()
      == "SCORE 12 2-0; JOIN 0; {skips([(0, 1), (4, 7), (9, 11), (13, 15)])}; MISSED 15; "
        + "{skips([(17, 28)])}; LIVE 29; 29; END"
  })
}

test "a fan who resumes after the last segment gets the end" {
  with_thirty_seconds(scenario: () => {
    expect act_out(resume(0, "0-29", 29)).untimed() == "SCORE 15 2-1; JOIN 0; LIVE 30; END"
  })
}

test "a fan who resumes after the newest segment waits for the next" {
  with_thirty_seconds(has_ended: false, () => {
    expect fan_sends(resume(0, "0-29", 29)) == "SCORE 15 2-1\nJOIN 0\nLIVE 30\n"
    expect send("fan", "") == ""
    expect send("camera", upload(30, "1000 0 - -")) == "OK\n"
    expect fan_sends("") == delivery(30, 1_000)
  })
}

test "a RESUME that's refused gets the first reason that applies, and nothing else" {
  refusals = ["-", "8,2", "3-2", "2-3,3", "2,"].map(list => (resume(0, list, 2), "bad")) + [
    (resume(0, "8,2", 2).replace("final", "derby"), "bad"),
    (resume(0, "2", 2).replace("final", "derby"), "missing"),
    (resume(0, "2-3,30", 29), "conflict"),
    (resume(0, "3", 2), "conflict"),
    (resume(0, "2-3,15", 15), "needs"),
  ]
  with_thirty_seconds(scenario: () => {
    for i, (request, reason) in refusals {
      reply = write_bytes("fan-{i}", request, 1s)
      expect reply.bytes() == "ERR {reason}\n" and reply.is_closed()
    }
  })
}

// Fills out a line with spaces, to this size without its ending.
fn padded(line: Str, size: Int) -> Text { "{line.trim().pad_end(size)}{each("\n", "\r\n")}" }

test "a RESUME may take 256 KiB, on either port, and any other line still 1 KiB" {
  (connection, line, limit, reply) = each(
    ("fan", resume(0, "0", 0), 256 << 10, "JOIN 0\nLIVE 1\n"),
    ("editor", resume(0, "0", 0), 256 << 10, "ERR denied\n"),
    ("fan", "MATCHES", 1_024, "OK 1\nfinal live 1 10000\n"),
    ("fan", "WATCH final 0", 1_024, "JOIN 0\nLIVE 0\n{delivery(0)}"),
  )
  is_over = each(false, true)
  with_two_ports(() => {
    open_match(["10000 0 - -"])
    expect send(connection, padded(line, if is_over { limit + 1 } else { limit }))
      == if is_over { "ERR bad\n" } else { reply }
  })
}

test "only a RESUME is waited for beyond 1 KiB, and the lines after it keep their limit" {
  (first, second) = resume(0, "0", 0).cut(' ')
  with_server(() => {
    open_match(["10000 0 - -", "10000 0 - -"])
    expect send("stranger", each("WATCH final 0", "RESUMED", "").pad_end(2_000)) == "ERR bad\n"

    expect send("fan", first.pad_end(2_000)) == ""
    expect fan_sends(second else "") == "JOIN 0\nLIVE 1\n{delivery(1)}"
    expect fan_sends("{"GOT 1".pad_end(2_000)}\n") == "ERR bad\n"
  })
}

test "a fan can't resume in another match that has taken the name" {
  with_thirty_seconds(scenario: () => {
    expect fan_sends(resume(1_500, "2-3,8", 8)).starts_with("SCORE 3 1-0\n")
    expect send("camera", "DELETE final\nOPEN final\n") == "OK\nOK 0\n"
    for index in 0..30 {
      expect send("camera", upload(index, thirty_seconds_tags(index), "<replay {index}>")) == "OK\n"
    }

    expect send("rival", resume(1_500, "2-3,8", 8)) == "ERR conflict\n"
  })
}

// ## Pausing

// Runs a scenario on a match of thirty seconds that has ended, with six highlights.
fn with_highlights(scenario: fn()) {
  with_server(() => {
    open_match(List.filled_by(30, index => match index {
      2 | 4 | 6 | 8 | 10 => "1000 5 - -"
      14 => "1000 9 - -"
      else => "1000 0 - -"
    }))

    expect send("camera", "END final\n") == "OK\n"
    scenario()
  })
}

const two_second_pause = "500 PAUSE, 2500 PLAY"

test "a pause that the plan has time for only puts it off, and a second PAUSE or PLAY does nothing" {
  (request, first_skip) = each(("WATCH final 9500\n", 0), (resume(9_500, "0", 0), 1))
  script = each(two_second_pause, "200 PLAY, 500 PAUSE, 1500 PAUSE, 2500 PLAY")
  list = skips([(first_skip, 1), (3, 3), (5, 5), (7, 7), (9, 9), (11, 13), (15, 28)])
  with_highlights(() => {
    expect act_out(request, script).timed()
      == "0: JOIN 9500; PLAN 2,4,6,8,10,14; 2; 4; 3000: 6; 4000: 8; 5000: 10; 6000: 14; "
        + "7000: {list}; LIVE 29; 29; 9000: END"
  })
}

test "a PAUSE and a PLAY that come together put nothing off, on a server that's free to hear them" {
  with_highlights(() => {
    expect act_out("WATCH final 9500\n", "900 PAUSE\nPLAY, 1500 PAUSE\nPLAY\nPAUSE\nPLAY")
      .timed()
      .starts_with("0: JOIN 9500; PLAN 2,4,6,8,10,14; 2; 4; 1000: 6; 2000: 8; 3000: 10; ")
  })
}

test "a PAUSE that comes just as a segment is due lasts no longer for that" {
  script = "{each(995..1_005)} PAUSE, 1500 PLAY"
  with_highlights(() => {
    (_, seen) = act_out("WATCH final 9500\n", script).timed().cut_text("6; ")
    expect seen is some(rest) and (rest.starts_with("2500: 8; ") or rest.starts_with("2510: 8; "))
  })
}

test "a pause can cost highlights" {
  with_highlights(() => {
    expect act_out("WATCH final 6500\n", two_second_pause).timed()
      == "0: JOIN 6500; PLAN 2,4,6,8,10,14; 2; 4; 3000: PLAN 6,14; 6; 4000: 14; "
        + "5000: {skips([(0, 1), (3, 3), (5, 5), (7, 13), (15, 28)])}; LIVE 29; 29; 7000: END"
  })
}

test "a pause can make a fan late" {
  with_highlights(() => {
    expect act_out("WATCH final 3500\n", two_second_pause).timed()
      == "0: JOIN 3500; PLAN 2,4,14; 2; 4; 3000: LATE 5000; 14; "
        + "4000: {skips([(0, 1), (3, 3), (5, 13), (15, 28)])}; LIVE 29; 29; 6000: END"
  })
}

test "a segment that's confirmed in a pause begins to play at the PLAY" {
  with_highlights(() => {
    expect act_out("WATCH final 9500\n", "100 PAUSE, 200 GOT 2, 1200 PLAY")
      .timed()
      .starts_with("0: JOIN 9500; PLAN 2,4,6,8,10,14; 2; 1200: 4; 2200: 6; ")
  })
}

test "the end waits for a pause" {
  with_highlights(() => {
    // The second LATE is for the time that the first download took.
    expect act_out("WATCH final 0\n", "1500 PAUSE, 3500 PLAY").timed()
      == "0: LATE 1000; PLAN 14; 14; LATE 1000; {skips([(0, 13), (15, 28)])}; LIVE 29; 29; "
        + "4000: END"
  })
}

test "a score waits for a pause, unless its footage has finished" {
  (script, rest) = each(
    ("900 PAUSE, 5000 PLAY", "5100: SCORE 0 1-0; 6100: SCORE 1 2-0; END"),
    ("1100 PAUSE, 5000 PLAY", "1000: SCORE 0 1-0; 5900: SCORE 1 2-0; END"),
  )
  with_server(() => {
    open_match(["1000 0 - 1-0", "1000 0 - 2-0"])
    expect send("camera", "END final\n") == "OK\n"
    expect act_out("WATCH final 1500\n", script).timed()
      == "0: JOIN 1500; PLAN 0; 0; LIVE 1; 1; {rest}"
  })
}

test "a live fan who pauses stays live within the allowance, and catches up again beyond it" {
  one_a_second = List.filled_by(10, i => "{4_000 + i * 1_000}: {3 + i}").join("; ")
  (newest, rest) = each(
    (12, "3000: 1; 2; {one_a_second}; 15000: END"),
    (13, "3000: JOIN 3000; {skips([(1, 12)])}; LIVE 13; 13; 4000: END"),
    (0, "2000: END"),  // They have seen everything, so the pause has nothing to hold back.
  )
  uploads = List.filled_by(newest, i => upload(i + 1, "1000 0 - -")).join("")
  with_server(() => {
    open_match(["1000 0 - -"])
    (_, seen) = tasks.all(
      () => {
        wait(2s)
        expect send("camera", "{uploads}END final\n") == "OK\n".repeat(newest + 1)
      },
      () => act_out("WATCH final 0\n", "1500 PAUSE, 3000 PLAY").timed(),
    )

    expect seen == "0: JOIN 0; LIVE 0; 0; {rest}"
  })
}

test "PAUSE and PLAY take no more words, and only follow a request to watch" {
  word = each("PAUSE", "PLAY")
  with_highlights(() => {
    expect act_out("WATCH final 9500\n", "500 {word} 2").timed().ends_with("; 2; 4; 500: ERR bad")
    for connection in ["stranger", "camera"] { expect send(connection, "{word}\n") == "ERR bad\n" }
  })
}

test "a single pause may last up to an hour, and a GOT is still due in five minutes" {
  (script, rest) = each(
    ("500 PAUSE, 600500 PLAY", "4; 601000: LATE 603000; PLAN 14; 14; "),
    ("500 PAUSE", "4; 3600500: ERR stalled"),
    ("500 PAUSE, 3000000 PAUSE", "4; 3600500: ERR stalled"),
    ("500 PAUSE, 3600400 PLAY, 3600500 PAUSE, 7200400 PLAY", "4; 7200800: LATE 7202800; "),
    ("500 PAUSE, 400000 GOT 4", "4; 300000: ERR stalled"),
  )
  with_highlights(() => {
    expect act_out("WATCH final 9500\n", script)
      .timed()
      .starts_with("0: JOIN 9500; PLAN 2,4,6,8,10,14; 2; {rest}")

    // The pause went with its connection.
    expect act_out(resume(0, "14", 14)).untimed().ends_with("LIVE 29; 29; END")
  })
}

test "a paused fan is told at once when the match is deleted" {
  with_highlights(() => {
    (_, seen) = tasks.all(
      () => {
        wait(1m)
        expect send("camera", "DELETE final\n") == "OK\n"
      },
      () => act_out("WATCH final 9500\n", "500 PAUSE").timed(),
    )

    expect seen.ends_with("; 2; 4; 60000: ERR missing")
  })
}

test "fans of a long match who ask together take turns, and each is answered before their PAUSE" {
  set_time_limit(120s)
  count = 5_001
  with_server(() => {
    sign_in("camera")
    expect send("camera", "OPEN final\n") == "OK 0\n"
    for batch in List.filled_by(count, index => upload(index, "1000 5 - -")).chunks(200) {
      expect write_bytes("camera", batch.join(""), 1m).bytes() == "OK\n".repeat(batch.size)
    }

    expect send("camera", "END final\n") == "OK\n"
    seen = tasks.map_index(3, _ => act_out("WATCH final 4500\nPAUSE\n", "1000 PLAY").timed())
    expect seen.all(lines => {
      lines
        == "0: JOIN 4500; PLAN 0-3; 0; 1000: PLAN 1-2; 1; 2000: 2; "
          + "3000: {skips([(3, count - 2)])}; LIVE 5000; 5000; 5000: END"
    })
  })
}

test "a PAUSE that's sent along with the WATCH follows its answer" {
  with_highlights(() => {
    expect act_out("WATCH final 700000\nPAUSE\n", "600000 PLAY")
      .timed()
      .starts_with("0: JOIN 700000; PLAN 2,4,6,8,10,14; 2; 600000: 4; 601000: 6; ")
  })
}

const large_size = 2_000_000

// A fan confirms a goal of a second, and then reads nothing of the large segment that follows it.
// So the server is held up in sending that. `scenario` gets the time of the WATCH too.
fn with_large_download(
  scenario: fn(edit listener.Connection, MonotonicTime) fails listener.EndReason,
) {
  video = "x".repeat(large_size)
  with_server(() => {
    open_match(["1000 0 - 1-0"])
    expect send("camera", upload(1, "1000 9 - -", video)) == "OK\n"
    expect send("camera", upload(2, "1000 0 - -") + "END final\n") == "OK\nOK\n"

    socket = net.connect("127.0.0.1", scenarios.port)
    var fan = listener.wrap_outgoing(socket.id(), 2h)
    began = Clock.monotonic()
    fan.send("WATCH final 60000\n")
    while fan.read_line(1_024) != "<video 0>" {}
    fan.send("GOT 0\n")
    expect fan.read_line(1_024).starts_with("SEGMENT 1 ")
    scenario(edit fan, began)
  })
}

fn send_at(edit fan: listener.Connection, time: MonotonicTime, text: Str) {
  wait(time - Clock.monotonic())
  fan.send(text)
  fan.flush()
}

test "a pause counts from when it arrives, though the server is held up in a download" {
  set_time_limit(120s)
  (first, second) = each(("", "PAUSE\n"), ("PAU", "SE\r\n"), ("PLAY\n".repeat(1_000), "PAUSE\n"))
  is_over_first = each(true, false)
  with_large_download((fan, began) => {
    send_at(edit fan, began + 200ms, first)
    send_at(edit fan, began + 500ms, second)
    if is_over_first { send_at(edit fan, began + 2_500ms, "PLAY\n") } else { wait(1s) }

    expect fan.read_exact(large_size).all(byte => byte == 'x')
    fan.send("GOT 1\n")
    if not is_over_first {
      expect is_quiet_for(edit fan, 2_500 - ms_since(began))
      fan.send("PLAY\n")
    }

    for line in ["SCORE 0 1-0", "LIVE 2"] {
      expect fan.read_line(1_024) == line and rounded(ms_since(began)) == 3_000
    }
  })
}

test "a GOT or a bad line that comes in a download is only answered after it" {
  set_time_limit(120s)
  (line, reply) = each(
    ("GOT 1\n", "LIVE 2"),
    ("GOT 1\nGOT 1\n", "ERR bad"),
    ("PAUSE 2\n", "ERR bad"),
    ("x".repeat(10_000), "ERR bad"),
  )
  with_large_download((fan, began) => {
    send_at(edit fan, began + 500ms, line)
    wait(2s)
    expect fan.read_exact(large_size).all(byte => byte == 'x')
    expect fan.read_line(1_024) == "SCORE 0 1-0" and fan.read_line(1_024) == reply
  })
}

test "a fan who has stopped sending still gets the download that's under way" {
  set_time_limit(120s)
  with_large_download((fan, _) => {
    Net.shutdown(fan.socket)
    wait(1s)
    expect fan.read_exact(large_size).all(byte => byte == 'x')
  })
}

test "a pause whose hour runs out in a download ends the stream after it" {
  set_time_limit(120s)
  with_large_download((fan, began) => {
    send_at(edit fan, began + 500ms, "PAUSE\n")
    for _ in 0..16 {
      wait(4m)
      _ = fan.read_exact(100_000)
    }

    send_at(edit fan, began + 65m, "PLAY\n")
    expect fan.read_exact(large_size - 1_600_000).all(byte => byte == 'x')
    expect fan.read_line(1_024) == "ERR stalled"
  })
}

// ## Whole matches

// Publishes the first `recorded` segments at once, and the rest as they happen. Meanwhile a fan
// watches for each ticket. Every connection is judged, and each fan is returned as their last left
// them.
fn play_match(segments: [Segment], recorded: Size, tickets: [Ticket]) -> List<audience.Fan> {
  tags = segments.map(tags_of)
  open_match(tags[..recorded].map(text => text[..]))
  (publications, recordings) = tasks.all(
    () => publish_the_rest(segments, recorded),
    () => tasks.map(tickets, ticket => recording.watch(ticket)),
  )
  recordings.map(connections => {
    var judged = connections.map(each_one => audience.judge(each_one, segments, publications))
    judged.pop() else panic("a fan connects at least once")
  })
}

// Publishes the segments after the first `recorded`, each as it ends, and then ends the match.
fn publish_the_rest(segments: [Segment], recorded: Size) -> List<Publication> {
  var due = Clock.monotonic()
  var publications = List.filled(recorded, Publication { sent: due, confirmed: due })
  for index in recorded..segments.size {
    due += Duration.from_ms(segments[index].duration_ms)
    wait(due - Clock.monotonic())
    sent = Clock.monotonic()
    expect send("camera", upload(index, tags_of(segments[index]))) == "OK\n"

    // `send` returns 100 ms after the reply.
    publications.push(Publication { sent, confirmed: Clock.monotonic() - 100ms })
  }

  expect send("camera", "END final\n") == "OK\n"
  publications
}

test "three fans open a match forty minutes late, and want to be live in ten" {
  set_time_limit(120s)
  var segments = List.filled_by(320, index => clip(index * 7 % 5))
  goals = [30, 140, 228, 275]  // The last is scored while they are catching up.
  for index in goals {
    segments[index - 2] = clip(0, [index - 5])
    segments[index] = goal([index - 2])
  }

  with_server(() => {
    stalling = Ticket { deadline_ms: 600_000, delays: [1s, 1s, 2m, 1s, 45s] }
    slow = Ticket { deadline_ms: 600_000, delays: List.filled(24, 15s) }
    fans = play_match(segments, 240, [Ticket { deadline_ms: 600_000 }, stalling, slow])
    for fan in fans {
      expect fan.joined_ms is some(joined_ms) and 540_000 <= joined_ms <= 600_000
      expect not fan.was_told_late
      expect fan.scores == goals
    }
  })
}

test "a fan is on time wherever their deadline falls in a passage of play" {
  set_time_limit(120s)
  segments =
    List.filled_by(96, index => clip(index * 7 % 5, if index % 4 == 0 { [] } else { [index - 1] }))
  tickets = List.filled_by(8, i => Ticket { deadline_ms: 200_000 + i * 5_000 })
  with_server(() => {
    for i, fan in play_match(segments, 60, tickets) {
      expect not fan.was_told_late
      expect fan.joined_ms is some(joined_ms) and 0 <= tickets[i].deadline_ms - joined_ms <= 90_000
    }
  })
}

test "a fan is only late for required moments, a stall or a slow connection" {
  set_time_limit(120s)

  // With a goal every minute, highlights take time that the first fan turns out to need.
  (importance, is_first_late) = each((0, false), (1, true))
  segments =
    List.filled_by(60, index => if index % 6 == 2 { goal([index - 1]) } else { clip(importance) })
  tickets = [
    Ticket { deadline_ms: 200_000 },
    Ticket { deadline_ms: 30_000 },
    Ticket { deadline_ms: 200_000, delays: [0s, 3m] },
    Ticket { deadline_ms: 200_000, delays: List.filled(12, 25s) },
  ]
  with_server(() => {
    fans = play_match(segments, 24, tickets)
    expect fans.map(fan => fan.was_told_late) == [is_first_late, true, true, true]
    expect fans.all(fan => fan.scores.size == 10)
  })
}

test "a live fan sees everything, unless a stall leaves them far behind" {
  set_time_limit(120s)
  segments = List.filled_by(20, index => if index == 6 { goal([4]) } else { clip(0) })
  tickets = [0s, 25s, 70s].map(stall => Ticket { deadline_ms: 0, delays: [0s, 0s, stall] })
  with_server(() => {
    fans = play_match(segments, 0, tickets)
    expect fans.map(fan => fan.has_fallen_behind) == [false, false, true]
    expect fans.map(fan => fan.skipped) == [[], [], [3, 5, 7, 8, 9, 10]]
  })
}

test "a live fan on a good connection misses nothing after a long segment" {
  set_time_limit(120s)
  segments = List.filled_by(21, index => {
    tags = if index == 18 { goal([2]) } else { clip(0) }
    Segment { ..tags, duration_ms: if index == 0 { 15_000 } else { 1_000 } }
  })

  with_server(() => {
    expect play_match(segments, 1, [Ticket { deadline_ms: 0 }]) is [fan]
      and fan.skipped.is_empty()
      and fan.played.size == 21
      and fan.scores == [18]
      and not fan.has_fallen_behind
  })
}

test "the rules hold when the shortest segments are mixed with the longest" {
  set_time_limit(120s)
  durations_ms = [60_000, 1, 1, 1, 2_000, 1, 9_999]
  segments = List.filled_by(35, index => {
    tags = if index % 5 == 4 { goal([index - 1]) } else { clip(index % 10) }
    Segment { ..tags, duration_ms: durations_ms[index % 7] }
  })

  tickets = [0, 100_000, 4_294_967_295].map(deadline_ms => Ticket { deadline_ms })
  with_server(() => {
    expect play_match(segments, 21, tickets).all(fan => fan.scores.size == 7)
  })
}

test "a live fan who keeps dropping sees everything, unless they stay away for too long" {
  set_time_limit(120s)
  segments = List.filled_by(30, index => {
    Segment { ..if index % 6 == 5 { goal([index - 2]) } else { clip(0) }, duration_ms: 2_000 }
  })

  tickets = [3s, 30s].map(away => {
    drops = [
      Drop { line_count: 14, away: 1s },
      Drop { line_count: 1, away: 0s },
      Drop { line_count: 12, away },
    ]
    Ticket { deadline_ms: 0, drops }
  })

  with_server(() => {
    fans = play_match(segments, 0, tickets)
    expect fans.map(fan => fan.skipped.is_empty()) == [true, false]
    expect fans.all(fan => fan.watched_count > 3 and fan.missed.is_empty())
  })
}

// A match of which some is `recorded` when the fans come, with their deadline and one's stalls.
data DrawnMatch {
  recorded: List<samples.Sketch>,
  coming: List<samples.Sketch>,
  deadline_seconds: u8,
  stalls: List<u8>,
}

fn DrawnMatch.deadline_ms(self) -> Int { Int(@deadline_seconds) * 1_000 }
fn DrawnMatch.delays(self) -> List<Duration> { @stalls.map(quarters => 250ms * Int(quarters)) }

fn DrawnMatch.play(self, tickets: [Ticket]) {
  sketches = @recorded + @coming
  segments = List.filled_by(sketches.size, index => sketches[index].segment_at(index))
  with_server(() => {
    // Only a goal that hadn't been published yet can lose its lead-up.
    for fan in play_match(segments, @recorded.size, tickets) {
      expect fan.missed.all(index => index >= @recorded.size)
    }
  })
}

test "whatever the match and the stalls, fans who watch together get what the rules promise" (
  drawn: DrawnMatch,
  cut: u8,
) {
  set_time_limit(120s)
  (deadline_ms, delays) = (drawn.deadline_ms(), drawn.delays())
  drawn.play([Ticket { deadline_ms }, Ticket { deadline_ms, delays, early_bytes: cut % 7 }])
}

test "whatever the match and the drops, fans who resume together get what the rules promise" (
  drawn: DrawnMatch,
  drawn_drops: [(u8, u8)],
) {
  set_time_limit(120s)
  (deadline_ms, delays) = (drawn.deadline_ms(), drawn.delays())
  drops = drawn_drops.map(((lines, quarters)) => Drop {
    line_count: 1 + lines % 32,
    away: 250ms * Int(quarters),
  })

  // A fan needs about a dozen lines to finish a segment, so these two resume again and again.
  often = [0s, 25s].map(away => Ticket {
    deadline_ms,
    drops: List.filled(4, Drop { line_count: 12, away }),
  })

  drawn.play(often + [Ticket { deadline_ms, delays, drops }])
}

test "whatever the match and the pauses, fans who pause together get what the rules promise" (
  drawn: DrawnMatch,
  drawn_breaks: [(u8, u8)],
) {
  set_time_limit(120s)
  (deadline_ms, delays) = (drawn.deadline_ms(), drawn.delays())
  breaks = drawn_breaks.map(((playing, paused)) => Break {
    playing: 50ms * (1 + Int(playing)),
    paused: 250ms * (1 + Int(paused)),
  })

  often = List.filled(8, Break { playing: 3s, paused: 7s })
  drawn.play([
    Ticket { deadline_ms },
    Ticket { deadline_ms, breaks: often },
    Ticket { deadline_ms, breaks, delays },
    Ticket { deadline_ms, breaks, drops: [Drop { line_count: 12, away: 1s }] },
  ])
}

// This runs many times, each with a different fault inside `simulate`: a crash, a power loss, a
// full disk or a failed sync, at each write and sync in turn.
test "whatever fails, a segment is saved whole or not at all, and a confirmed one is kept" {
  set_time_limit(120s)
  video = List.filled_by(14_000, i => "{i.zero_pad(5)}").join("")  // This takes two chunks.
  with_server(() => {
    open_match([])
    reply = simulate(() => send("camera", upload(0, "10000 1 - -", video)))

    seen = fan_sends("WATCH final 0\n")
    was_saved = seen == "JOIN 0\nLIVE 0\n{delivery(0, footage: video)}"
    was_dropped = seen == "JOIN 0\nLIVE 0\n"
    expect was_saved or (was_dropped and reply != "OK\n")
  })
}

test "whatever fails in a DELETE, the match is whole or gone, and another keeps its footage" {
  set_time_limit(120s)
  whole = "JOIN 0\nLIVE 0\n{delivery(0)}"
  with_server(() => {
    open_match(["10000 1 - -"])
    expect send("camera", "OPEN derby\n{upload(0, "10000 1 - -", name: "derby")}") == "OK 0\nOK\n"
    reply = simulate(() => send("camera", "DELETE final\n"))
    power_loss()
    start([])

    seen = fan_sends("WATCH final 0\n")
    expect seen == "ERR missing\n" or (seen == whole and reply != "OK\n")

    // The next DELETE finishes the job.
    sign_in("editor")
    expect send("editor", "DELETE final\n") == "OK\n"
    expect send("rival", "WATCH derby 0\n") == whole
  })
}
