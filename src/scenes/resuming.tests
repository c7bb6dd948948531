// Scenes of a fan who comes back with RESUME.
import server/scenarios { kill, start, write_bytes }
import /src/samples { delivery, upload }
import ./scripted_fan { act_out, skips }
import ./stage { fan_sends, open_match, resume, send, with_server, with_two_ports }

with scenarios

fn thirty_seconds_tags(index: Int) -> Str {
  match index {
    3 => "1000 0 2 1-0"
    12 => "1000 0 8 2-0"
    15 => "1000 0 6 2-1"
    6 | 20 => "1000 5 - -"
    else => "1000 0 - -"
  }
}

// Runs a scenario on a match of thirty seconds, whose allowance is eleven.
fn with_thirty_seconds(has_ended: Bool = true, scenario: fn()) {
  with_server(() => {
    open_match(List.filled_by(30, thirty_seconds_tags))
    if has_ended { expect send("camera", "END final\n") == "OK\n" }
    scenario()
  })
}

test "a fan who resumes gets their score again, and catches up from where they were" {
  (watched, is_restarted) = each(("2-3,8", false), ("2,3,8", false), ("2-3,8", true))
  with_thirty_seconds(scenario: () => {
    if is_restarted {
      kill()
      start([])
    }

    expect act_out(resume(1_500, watched, 8)).untimed()
      == "SCORE 3 1-0; JOIN 1500; PLAN 12; 12; "
        + "{skips([(0, 1), (4, 7), (9, 11), (13, 28)])}; MISSED 15; LIVE 29; 29; SCORE 12 2-0; END"
  })
}

test "a fan who resumes is told the later time, or gets the highlights that are still to come" {
  with_thirty_seconds(scenario: () => {
    expect act_out(resume(0, "2-3,8", 8))
      .untimed()
      .starts_with("SCORE 3 1-0; LATE 1000; PLAN 12; 12; ")
    expect act_out(resume(9_000, "2-3,8", 8)).untimed()
      == "SCORE 3 1-0; JOIN 9000; PLAN 12,20; 12; 20; SCORE 12 2-0; "
        + "{skips([(0, 1), (4, 7), (9, 11), (13, 19)])}; MISSED 15; {skips([(21, 28)])}; "
        + "LIVE 29; 29; END"

    before_the_goal = act_out(resume(0, "2", 2)).untimed()
    expect before_the_goal.starts_with("LATE 5000; PLAN 3,6,8,12,15; 3; ")
    expect before_the_goal.count("SCORE 3 1-0") == 1
  })
}

test "a fan who resumes with a backlog of just the allowance is live at once" {
  deadline_ms = each(0, 600_000)
  rest = List.filled_by(12, i => "{18 + i}").join("; ")
  with_thirty_seconds(scenario: () => {
    expect act_out(resume(deadline_ms, "2-3,8,12,17", 17)).untimed()
      == "SCORE 12 2-0; JOIN {deadline_ms}; {skips([(0, 1), (4, 7), (9, 11), (13, 16)])}; "
        + "MISSED 15; LIVE 18; {rest}; END"
  })
}

test "a fan who resumes with any more backlog catches up" {
  with_thirty_seconds(scenario: () => {
    expect act_out(resume(0, "2-3,8,12,16", 16)).untimed()
      == "SCORE 12 2-0; JOIN 0; {skips([(0, 1), (4, 7), (9, 11), (13, 15)])}; MISSED 15; "
        + "{skips([(17, 28)])}; LIVE 29; 29; END"
  })
}

test "a fan who resumes after the last segment gets the end" {
  with_thirty_seconds(scenario: () => {
    expect act_out(resume(0, "0-29", 29)).untimed() == "SCORE 15 2-1; JOIN 0; LIVE 30; END"
  })
}

test "a fan who resumes after the newest segment waits for the next" {
  with_thirty_seconds(has_ended: false, () => {
    expect fan_sends(resume(0, "0-29", 29)) == "SCORE 15 2-1\nJOIN 0\nLIVE 30\n"
    expect send("fan", "") == ""
    expect send("camera", upload(30, "1000 0 - -")) == "OK\n"
    expect fan_sends("") == delivery(30, 1_000)
  })
}

// ## Refusals

test "a RESUME that's refused gets the first reason that applies, and nothing else" {
  refusals = ["-", "8,2", "3-2", "2-3,3", "2,"].map(list => (resume(0, list, 2), "bad")) + [
    (resume(0, "8,2", 2).replace("final", "derby"), "bad"),
    (resume(0, "2", 2).replace("final", "derby"), "missing"),
    (resume(0, "2-3,30", 29), "conflict"),
    (resume(0, "3", 2), "conflict"),
    (resume(0, "2-3,15", 15), "needs"),
  ]
  with_thirty_seconds(scenario: () => {
    for i, (request, reason) in refusals {
      reply = write_bytes("fan-{i}", request, 1s)
      expect reply.bytes() == "ERR {reason}\n" and reply.is_closed()
    }
  })
}

// Fills out a line with spaces, to this size without its ending.
fn padded(line: Str, size: Int) -> Text { "{line.trim().pad_end(size)}{each("\n", "\r\n")}" }

test "a RESUME may take 256 KiB, on either port, and any other line still 1 KiB" {
  (connection, line, limit, reply) = each(
    ("fan", resume(0, "0", 0), 256 << 10, "JOIN 0\nLIVE 1\n"),
    ("editor", resume(0, "0", 0), 256 << 10, "ERR denied\n"),
    ("fan", "MATCHES", 1_024, "OK 1\nfinal live 1 10000\n"),
    ("fan", "WATCH final 0", 1_024, "JOIN 0\nLIVE 0\n{delivery(0)}"),
  )
  is_over = each(false, true)
  with_two_ports(() => {
    open_match(["10000 0 - -"])
    expect send(connection, padded(line, if is_over { limit + 1 } else { limit }))
      == if is_over { "ERR bad\n" } else { reply }
  })
}

test "only a RESUME is waited for beyond 1 KiB, and the lines after it keep their limit" {
  (first, second) = resume(0, "0", 0).cut(' ')
  with_server(() => {
    open_match(["10000 0 - -", "10000 0 - -"])
    expect send("stranger", each("WATCH final 0", "RESUMED", "").pad_end(2_000)) == "ERR bad\n"

    expect send("fan", first.pad_end(2_000)) == ""
    expect fan_sends(second else "") == "JOIN 0\nLIVE 1\n{delivery(1)}"
    expect fan_sends("{"GOT 1".pad_end(2_000)}\n") == "ERR bad\n"
  })
}

test "a fan can't resume in another match that has taken the name" {
  with_thirty_seconds(scenario: () => {
    expect fan_sends(resume(1_500, "2-3,8", 8)).starts_with("SCORE 3 1-0\n")
    expect send("camera", "DELETE final\nOPEN final\n") == "OK\nOK 0\n"
    for index in 0..30 {
      expect send("camera", upload(index, thirty_seconds_tags(index), "<replay {index}>")) == "OK\n"
    }

    expect send("rival", resume(1_500, "2-3,8", 8)) == "ERR conflict\n"
  })
}
