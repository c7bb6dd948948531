// Scenes of publishing, listing and deleting matches.
import net
import tasks
import server/listener
import server/scenarios { set_disk_fault, wait, write_bytes }
import /src/samples { checksum, delivery, upload }
import ./scripted_fan { act_out }
import ./stage {
  fan_sends, large_footage, open_match, reopen_match, seconds_since, send, send_large, sign_in,
  with_server, with_two_ports,
}

with scenarios

// ## Publishing

test "only a client that has sent the token may publish" {
  with_server(() => {
    sign_in("camera")
    request = each(
      "OPEN final\n",
      "END final\n",
      "DELETE final\n",
      upload(0, "1 1 - -"),
      "AUTH guess\nOPEN final\n",
    )
    reply = write_bytes("stranger", request, 1s)
    expect reply.bytes() == "ERR denied\n"
    expect reply.is_closed()
  })
}

test "opening a match or sending a segment twice is harmless" {
  with_server(() => {
    open_match(["2000 1 - -", "2000 1 0 1-0"])
    expect send("camera", upload(0, "2000 1 - -")) == "OK\n"
    expect reopen_match() == "OK 2\n"
  })
}

test "a segment that fails a check isn't published" {
  (request, reason) = each(
    (upload(1, "2000 1 - -").replace("<video", "<vidEo"), "checksum"),
    (upload(1, "2000 1 1 -"), "needs"),
    (upload(1, "2000 1 0,2 -"), "needs"),
    (upload(2, "2000 1 - -"), "gap"),
    (upload(0, "2000 2 - -"), "conflict"),
    (upload(1, "2000 1 - -", name: "friendly"), "missing"),
  )
  with_server(() => {
    open_match(["2000 1 - -"])
    expect send("camera", request) == "ERR {reason}\n"
    expect reopen_match() == "OK 1\n"
  })
}

test "a publisher who sends a wrong token is turned away, though they have sent a right one" {
  with_server(() => {
    sign_in("camera")
    reply = write_bytes("camera", "AUTH wrong\n", 1s)
    expect reply.bytes() == "ERR denied\n" and reply.is_closed()
  })
}

test "a match that has ended takes no new segments" {
  with_server(() => {
    open_match(["2000 1 - -"])
    expect send("camera", "END final\nEND final\n") == "OK\nOK\n"
    expect send("camera", each("OPEN final\n", upload(1, "2000 1 - -"))) == "ERR ended\n"
  })
}

test "when two publishers send different segments for one index, only one succeeds" {
  with_server(() => {
    open_match([])
    for i in 0..2 { sign_in("camera-{i}") }
    replies = simulate(only: [], () => {
      tasks.map_index(2, i => send("camera-{i}", upload(0, "2000 {i} - -")))
    })

    expect replies.sorted() == ["ERR conflict\n", "OK\n"]
  })
}

// ## Large uploads

// Footage of this size in which no two stretches are alike, and whose last byte is "x".
fn counting_footage(size: Size) -> Text {
  List.filled_by(size / 8 + 1, number => number.zero_pad(8)).join("").first_bytes(size - 1) + "x"
}

test "footage on either side of 64 KiB and of 2 MiB is checked to its last bit, and kept as it is" {
  set_time_limit(120s)
  videos = [65_536, 65_537, 2_097_152, 2_097_153].map(size => counting_footage(size))
  with_server(() => {
    for index, video in videos {
      request = upload(index, "100 9 - -", video)
      sign_in("careless-{index}")
      expect send("careless-{index}", "OPEN final\n") == "OK {index}\n"
      expect send("careless-{index}", request.trim_suffix("x") + "y") == "ERR checksum\n"

      sign_in("camera")
      expect send("camera", "OPEN final\n") == "OK {index}\n" and send("camera", request) == "OK\n"
    }

    expect send("camera", "END final\n") == "OK\n"
    seen = act_out("WATCH final 60000\n", expected: index => delivery(index, 100, videos[index]))
    expect seen.timed() == "0: JOIN 60000; PLAN 0-2; 0; 1; 100: 2; 200: LIVE 3; 3; 400: END"

    // That the match has ended doesn't matter to a segment that it has.
    expect send("camera", upload(3, "100 9 - -", videos[3])) == "OK\n"
    expect send("camera", upload(3, "100 9 - -", large_footage("a"))) == "ERR conflict\n"
    sign_in("editor")
    expect send("editor", "END nosuch\n") == "ERR missing\n"
  })
}

test "large uploads for one index take turns, and a wait doesn't count against their minute" {
  set_time_limit(120s)
  videos = ["a", "b", "a"].map(fill => large_footage(fill))
  with_server(() => {
    open_match([])
    for i in 0..3 { sign_in("camera-{i}") }
    set_disk_fault(:slow(20s))
    began = Clock.monotonic()
    replies = tasks.map_index(3, i => {
      wait(1s * i)
      send_large("camera-{i}", videos[i])
    })

    expect replies == ["OK\n", "ERR conflict\n", "OK\n"] and seconds_since(began) >= 40
    set_disk_fault(:ok)
    expect fan_sends("WATCH final 0\n") == "JOIN 0\nLIVE 0\n{delivery(0, footage: videos[0])}"
  })
}

test "a large upload that trickles in still has only a minute" {
  with_server(() => {
    open_match([])
    expect send("camera", "SEGMENT final 0 10000 1 - - 1000000 {checksum("x")}\n") == ""
    for seconds in [20, 40, 60] {
      wait(20s)
      expect write_bytes("camera", "x".repeat(70_000), 1ms).is_closed() == (seconds == 60)
    }
  })
}

// ## Listing

test "anyone can list the matches, which shows no scores" {
  with_server(() => {
    expect send("fan", "MATCHES\n") == "OK 0\n"
    open_match(["2000 1 - -", "1500 1 - 1-0"])
    expect send("camera", "OPEN derby\nEND derby\n") == "OK 0\nOK\n"
    expect send("fan", "MATCHES\n") == "OK 2\nderby ended 0 0\nfinal live 2 3500\n"
  })
}

test "a long list of matches is whole, and as it was when it was asked for" {
  set_time_limit(120s)
  names = List.filled_by(1_500, number => number.zero_pad(64))
  with_server(() => {
    sign_in("camera")
    for batch in names.chunks(100) {
      expect write_bytes("camera", batch.map(name => "OPEN {name}\n").join(""), 1m).bytes()
        == "OK 0\n".repeat(100)
    }

    // The fan reads nothing yet, so the server is held up partway through the list.
    socket = net.connect("127.0.0.1", scenarios.port)
    var fan = listener.wrap_outgoing(socket.id(), 1m)
    fan.send("MATCHES\n")
    wait(1s)
    expect send("camera", "DELETE {names[1_499]}\nOPEN final\n") == "OK\nOK 0\n"

    expect fan.read_line(100) == "OK 1500"
    for name in names { expect fan.read_line(100) == "{name} live 0 0" }
  })
}

// ## Deleting

test "a match that takes several sweeps can be deleted, and its name used again" {
  with_server(() => {
    open_match(List.filled(300, "2000 1 - -"))
    expect send("camera", "DELETE final\n") == "OK\n"
    expect reopen_match() == "OK 0\n"
    expect fan_sends("WATCH final 0\n") == "JOIN 0\nLIVE 0\n"
  })
}

test "deleting a match sends its viewers away, even if a new match takes its name" {
  with_server(() => {
    open_match(["10000 1 - 1-0"])
    expect fan_sends("WATCH final 0\n") == "JOIN 0\nLIVE 0\n{delivery(0)}"
    expect send("camera", "DELETE final\nDELETE final\nOPEN final\n") == "OK\nOK\nOK 0\n"
    expect fan_sends("") == "ERR missing\n"
  })
}

test "a viewer who is held up in a deleted match gets nothing of the one that takes its name" {
  video = "x".repeat(each(65_536, 1_000_000))  // They are held up in its last chunk, or its first.
  with_server(() => {
    open_match([])
    expect fan_sends("WATCH final 0\n") == "JOIN 0\nLIVE 0\n"
    expect send("camera", upload(0, "10000 1 - -", video)) == "OK\n"
    expect send("camera", "DELETE final\nOPEN final\n{upload(0, "10000 1 - -")}")
      == "OK\nOK 0\nOK\n"

    // They get all of the footage and the reason, or else just the start of the footage.
    reply = write_bytes("fan", "", 1s)
    whole = delivery(0, footage: video)
    expect reply.is_closed()
    if video.size == 65_536 {
      expect reply.bytes() == "{whole}ERR missing\n"
    } else {
      expect reply.bytes().size < whole.size and whole.bytes.starts_with(reply.bytes())
    }
  })
}

test "fans who begin to watch as their match is deleted get all of its tags or none" {
  set_time_limit(120s)
  (heading, video) = delivery(1).cut('\n')
  lines = "JOIN 0\nSKIPPED 0 0 0 10000\nLIVE 1\n{heading}\n"
  endings = ["ERR missing\n", lines, "{lines}{video else ""}ERR missing\n"]
  with_two_ports(() => {
    open_match(["10000 0 - -", "10000 0 - -"])
    (_, replies) = simulate(
      only: [],
      () => tasks.all(
        () => send("camera", "DELETE final\n"),
        () => tasks.map_index(2, i => send("fan-{i}", "WATCH final 0\n")),
      ),
    )

    expect replies.all(reply => endings.has(reply))
  })
}
