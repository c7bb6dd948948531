// Scenes in which the server is killed, the power fails or the disk does.
import tasks
import server/scenarios { kill, power_loss, set_disk_fault, start, wait }
import /src/samples { delivery, upload }
import ./stage {
  fan_sends, large_footage, open_match, reopen_match, send, send_large, sign_in, with_server,
}

with scenarios

test "a confirmed segment survives a power failure, and one that can't be saved isn't confirmed" {
  with_server(() => {
    open_match(["2000 1 - -"])
    set_disk_fault(:full)
    expect send("camera", upload(1, "2000 1 - -")) == "ERR down\n"
    set_disk_fault(:ok)
    power_loss()
    start([])
    expect reopen_match() == "OK 1\n"
  })
}

test "a large upload that's cut short by a crash or a full disk leaves its index to another" {
  set_time_limit(120s)
  (first, second) = (large_footage("a"), large_footage("b"))
  with_server(() => {
    open_match([])
    if each(true, false) {
      set_disk_fault(:slow(2s))
      _ = tasks.all(
        () => send_large("camera", first),
        () => {
          wait(1s)
          kill()
        },
      )
    } else {
      set_disk_fault(:full)
      expect send_large("camera", first) == "ERR down\n"
    }

    set_disk_fault(:ok)
    start([])
    expect reopen_match() == "OK 0\n" and send_large("editor", second) == "OK\n"
    expect fan_sends("WATCH final 0\n") == "JOIN 0\nLIVE 0\n{delivery(0, footage: second)}"
  })
}

// This runs many times, each with a different fault inside `simulate`: a crash, a power loss, a
// full disk or a failed sync, at each write and sync in turn.
test "whatever fails, a segment is saved whole or not at all, and a confirmed one is kept" {
  set_time_limit(120s)
  video = List.filled_by(14_000, i => "{i.zero_pad(5)}").join("")  // This takes two chunks.
  with_server(() => {
    open_match([])
    reply = simulate(() => send("camera", upload(0, "10000 1 - -", video)))

    seen = fan_sends("WATCH final 0\n")
    was_saved = seen == "JOIN 0\nLIVE 0\n{delivery(0, footage: video)}"
    was_dropped = seen == "JOIN 0\nLIVE 0\n"
    expect was_saved or (was_dropped and reply != "OK\n")
  })
}

test "a DELETE that the store can't write gets ERR down" {
  with_server(() => {
    open_match(["2000 1 - -"])
    set_disk_fault(:error)
    expect send("camera", "DELETE final\n") == "ERR down\n"
  })
}

test "whatever fails in a DELETE, the match is whole or gone, and another keeps its footage" {
  set_time_limit(120s)
  whole = "JOIN 0\nLIVE 0\n{delivery(0)}"
  with_server(() => {
    open_match(["10000 1 - -"])
    expect send("camera", "OPEN derby\n{upload(0, "10000 1 - -", name: "derby")}") == "OK 0\nOK\n"
    reply = simulate(() => send("camera", "DELETE final\n"))
    power_loss()
    start([])

    seen = fan_sends("WATCH final 0\n")
    expect seen == "ERR missing\n" or (seen == whole and reply != "OK\n")

    // The next DELETE finishes the job.
    sign_in("editor")
    expect send("editor", "DELETE final\n") == "OK\n"
    expect send("rival", "WATCH derby 0\n") == whole
  })
}
