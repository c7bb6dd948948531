// Scenes of starting, stopping, connections and ports. Those of each request are in scenes/.
import tasks
import server/scenarios {
  checkpoint, connect_to, run_command, send_sigterm, start, wait, write_bytes,
}
import ./samples { delivery, upload }
import ./scenes/stage {
  fan_sends, open_match, resume, send, sign_in, token, with_server, with_two_ports,
}

with scenarios

// ## Starting and stopping

test "a malformed address exits with 2, and one that's in use with 1" {
  (addresses, exit_code) = each(
    ("--listen 127.0.0.1:9002 --publish nonsense", 2),
    ("--listen 127.0.0.1:9002 --publish 127.0.0.1:8090", 1),
    ("--listen 127.0.0.1:8090 --publish 127.0.0.1:9002", 1),
    ("--listen 127.0.0.1:9002 --publish 127.0.0.1:9002", 1),
  )
  with_server(() => {
    expect run_command("DATA=other {addresses}").exit_code == exit_code
  })
}

test "a second server exits with 3 on the same data, and with 2 if a publisher has no token" {
  (settings, exit_code) = each(("DATA=data", 3), ("DATA=other PUBLISHERS=studio", 2))
  with_server(() => {
    expect run_command("{settings} --listen 127.0.0.1:9002").exit_code == exit_code
    expect send("fan", "MATCHES\n") == "OK 0\n"
  })
}

test "a shutdown doesn't wait for an idle client" {
  with_server(() => {
    sign_in("camera")
    since = checkpoint()
    send_sigterm()
    expect since.exit_codes() == [0]
    expect checkpoint().at - since.at < 1000
  })
}

// ## Connections

test "a bad line closes the connection, and the lines after it aren't run" {
  with_server(() => {
    reply = write_bytes("stranger", "{each("HELLO", "x".repeat(2_000))}\nOPEN final\n", 1s)
    expect reply.bytes() == "ERR bad\n"
    expect reply.is_closed()
  })
}

test "a silent client is dropped after a minute, with no line, but a publisher isn't" {
  with_server(() => {
    sign_in("camera")
    early = write_bytes("stranger", "", 59s)
    expect early.bytes() == "" and not early.is_closed()
    late = write_bytes("stranger", "", 4s)
    expect late.bytes() == "" and late.is_closed()
    wait(4s)
    expect send("camera", "OPEN final\n") == "OK 0\n"
  })
}

// ## A port for publishers

test "each port refuses the other's requests, and both list the matches" {
  (connection, request) = each(
    ("stranger", "AUTH {token}\n"),
    ("stranger", "END final\n"),
    ("editor", "WATCH final 0\n"),
    ("editor", "END final\n"),
    ("camera", "WATCH final 0\n"),
    ("editor", resume(0, "0", 0)),
    ("camera", resume(0, "2", 2).replace("final", "derby")),
  )
  with_two_ports(() => {
    open_match(["10000 0 - -"])
    reply = write_bytes(connection, request, 1s)
    expect reply.bytes() == "ERR denied\n" and reply.is_closed()

    connect_to("producer", 9001)
    for asker in ["producer", "fan"] {
      expect send(asker, "MATCHES\n") == "OK 1\nfinal live 1 10000\n"
    }
  })
}

type Attempt = auth | open | segment | end | delete | matches | watch | resume | got | pause | play

fn Attempt.text(self) -> Text {
  match self {
    :auth => "AUTH {token}\n"
    :open => "OPEN derby\n"
    :segment => upload(1, "10000 0 - -")
    :end => "END final\n"
    :delete => "DELETE final\n"
    :matches => "MATCHES\n"
    :watch => "WATCH final 0\n"
    :resume => resume(0, "0", 0)
    :got => "GOT 0\n"
    :pause => "PAUSE\n"
    :play => "PLAY\n"
  }
}

test "nothing that's sent to the viewers' port changes a match" (strangers: List<List<Attempt>>) {
  set_time_limit(120s)
  with_two_ports(() => {
    open_match(["10000 0 - -"])
    _ = tasks.map_index(
      strangers.size,
      i => send("stranger-{i}", strangers[i].map(attempt => attempt.text()).join("")),
    )

    expect send("camera", "MATCHES\n") == "OK 1\nfinal live 1 10000\n"
  })
}

test "a fan on one port follows what's published on the other, until a shutdown" {
  with_two_ports(() => {
    open_match(["10000 0 - -"])
    expect fan_sends("WATCH final 0\n") == "JOIN 0\nLIVE 0\n{delivery(0)}"
    expect send("camera", upload(1, "10000 0 - -")) == "OK\n"
    expect fan_sends("GOT 0\n") == delivery(1)

    since = checkpoint()
    send_sigterm()
    expect since.exit_codes() == [0]
    start([])
    wait(1s)  // `start` only waits for the first port.
    expect since.output().lines().sorted()
      == ["listening on 127.0.0.1:8090", "publishing on 127.0.0.1:9001"]
  })
}
