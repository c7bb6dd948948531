# Catching Up to Live

A fan opens a match forty minutes late, and wants to be live in ten. This TCP server plays them the goals and as many highlights as fit, and then puts them on the live stream, with a list of what they skipped.

A publisher uploads the match as segments of video, each tagged with its importance and with its *lead-up*: the earlier segments that it needs, such as the foul before a penalty. The server plans again before every segment, as the match grows, downloads stall and the fan pauses.

## Try it
These commands build the server, start it, and play a made-up match to one fan. A second stands for a minute, so the fan asks to be live in 10,000 ms.

    stet build
    PUBLISHERS=studio:change-this-secret-token tmp/main --listen 127.0.0.1:9000 &
    sleep 1
    python3 demo.py 9000 change-this-secret-token
    kill $!

Here are some of the lines that it prints, which vary from run to run. In this one, a stalled download and a new goal make the fan half a second late, and they're told so. Each score waits until its goal has played.

      0.0s JOIN 10000
      0.0s PLAN 0,2,5,8,11,13-14,17,20,23,26,31,44,46-47,66
      0.0s SEGMENT 0 kick-off
      5.5s SEGMENT 44 a foul in the box
      6.0s SEGMENT 46 the referee checks the replay
      6.5s SEGMENT 47 the penalty is scored
      6.5s (the download stalls)
      8.5s LATE 10502
      9.0s SCORE 47 1-1
      9.5s SEGMENT 89 a goal while the fan is catching up
     10.0s SKIPPED 48 65 24000 33000
     10.0s LIVE 98
     14.5s END

To write a player or a publisher, read [The protocol](#the-protocol) and demo.py, which is both. The later sections are [Running a server](#running-a-server), [What's proved, and what's tested](#whats-proved-and-whats-tested) and [The code](#the-code).

## The protocol
A message is a line of words, and times are in milliseconds. Any request but `RESUME` may take up to 1 KiB. A refusal is `ERR reason`, and closes the connection. src/refusal.stet explains each reason but `down`, which means that the store failed and a write may or may not have been saved. Every write is safe to send again.

| Request | Reply | What it does |
|-|-|-|
| `MATCHES` | `OK n`, then n lines of `name live\|ended segments length` | Lists the matches. |
| `WATCH match within` | The lines under [Watching](#watching) | Watches a match, to be live within that time. |
| `RESUME match within watched sha256` | The same as for `WATCH` | Carries on watching after a dropped connection. |
| `AUTH token` | `OK` | Allows the requests below. |
| `OPEN match` | `OK next_index` | Starts a match, or says where to carry on. |
| `SEGMENT match index duration importance needs score size sha256`, then `size` bytes | `OK` once it's on disk | Publishes the next segment. Indexes start at 0. |
| `END match` | `OK` | Ends a match, which can still be watched. |
| `DELETE match` | `OK` | Removes a match and its footage. |

### Publishing
- `importance` is from 0, which is dead time, to 9, which is required.
- `needs` is the segment's lead-up, such as `44,46`, or `-`.
- `score` is the new score, such as `2-1`, if it changes in this segment, or else `-`. A score makes a segment required.
- A match's name has up to 64 of `a-z`, `0-9`, `-` and `_`. There can be 10,000 matches of 50,000 segments. A segment can last from 1 ms to a minute, take 16 MiB and need 32 others.
- Joining times are only reliable when segments outlast the viewer's round trip. Three shorter ones in a row make any connection look slow, which brings a `LATE` that's far too late, and costs highlights.

### Watching
After `WATCH` or `RESUME`, the server sends these lines. `time` counts from that request, and `start`, `from` and `to` from the start of the match.

| Line | Meaning |
|-|-|
| `JOIN time` | You'll be live by then. It's the time that you asked for, unless you fell behind after joining. |
| `LATE time` | The required moments don't fit, so you'll be live then instead. A later `JOIN` or `LATE` replaces either. |
| `PLAN 0,13-14,31` | These segments are to play before you join. It's sent again when it changes, and `LIVE` cancels what's left of it. |
| `SEGMENT index start duration size sha256`, then `size` bytes | Play this next. **Send `GOT index` once you have all of it,** within five minutes, or you get `ERR stalled`. The next comes when this one is due to begin playing. |
| `SCORE index 2-1` | The score changed in that segment, which you have now had time to watch. |
| `SKIPPED first last from to` | You didn't see these segments. The list comes just before `LIVE`, and any later skips as they happen. |
| `MISSED index` | That skipped segment was a required moment, but its lead-up had been skipped before it was published, or your `RESUME` passed over it or its lead-up. |
| `LIVE index` | From that segment on, you're live. |
| `END` | The match is over, and you have played it to the end. |

The *required moments* are the segments that change the score, those of importance 9, and the newest segment. Time that they leave over goes to *highlights*, and NOTES.md says how those are chosen.

A fan's *backlog* is the footage that they haven't been sent or skipped, up to the start of the newest segment. Their *allowance* is ten seconds plus the match's longest segment so far, the newest included. A live fan stays live while their backlog is within the allowance, and otherwise catches up again.

### Pausing
After `WATCH` or `RESUME`, a player may send these as well as `GOT`, any number of times, while catching up or live.

| Line | Meaning |
|-|-|
| `PAUSE` | The fan's picture has stopped. While paused, it changes nothing. |
| `PLAY` | It carries on from the same spot. While playing, it changes nothing. |

Neither gets a reply. Either gets `ERR bad` if it has more words, or comes before the request to watch. **Send each as it happens,** even partway through a download, since scores are timed by them.
- No new segment is sent to a paused fan, and a `SCORE` or `END` waits for its footage to play. After `PLAY`, the next segment comes when the one before begins to play, or at once if that has begun.
- **On a busy server a score may come late, but never early.** The server reads all that a fan has sent before each score and segment. A `PAUSE` that it reads late counts from the earliest that it can have arrived, and a `PLAY` from when it's read. So the rest of that connection's scores and segments, and its `END`, come later, by about as long as the server was behind. If more lines had arrived after the `PAUSE`, or the system isn't Linux, that can be as much as all the time that it was busy since the fan's last line or segment.
- **Keep reading, and send `GOT` as usual.** A download that's under way carries on, as does one that crossed with the `PAUSE`. It's timed as ever, and is still due within five minutes. The pause itself never counts as a slow connection.
- The match doesn't wait, and nor does the deadline. Times count from the request, pauses included, and the server plans again with the next segment. So a pause can cost highlights or bring a `LATE`, and a live fan whose backlog has passed the allowance catches up again.
- Once a single pause has lasted an hour, the fan gets `ERR stalled`, and can come back by `RESUME`.
- A pause belongs to its connection, and isn't saved. Every connection begins by playing, so reconnect when the fan wants to carry on, or else send `PAUSE` again.

### Carrying on after a drop
The server remembers nothing about a fan, so a player has to **keep two things** for the match, over all of its connections:
- The index of every segment that has played to its end. A `GOT` isn't enough, so leave out one that was only downloaded or was cut short.
- The `sha256` from the `SEGMENT` line of the last of those.

When it reconnects, it should throw away any footage that's queued, and **send both**, as in `RESUME final 60000 2-3,8 9f86d081884c7d659a2feaa0c55ad015a3bf4f1b2b0b822cd15d6c15b0f00a08`. If no segment has finished, send `WATCH`. This works at any later time, after a restart too, and any number of times.
- `within` counts from the `RESUME`. To keep the fan's first deadline, send what is left of it, or 0.
- `watched` is written like `PLAN`. Its parts ascend and don't overlap, though they may touch, as in `2,3`. The line may take 256 KiB, which is enough for any history if neighbors are joined into ranges.

Listed segments serve as lead-up. The others before the last are skipped for good, and all after it are still to come. Then:
1. If a listed segment has a score, the first line is the `SCORE` of the last such one, which the fan may have had already.
2. Their backlog begins after the last listed segment. If it's within the allowance, the fan is live at once, even in a match that has ended. They get `JOIN within`, the list of skips, and `LIVE` with the index after their last. Otherwise they catch up as after `WATCH`.
3. Either way, the list before `LIVE` starts from segment 0, so it replaces any skips from earlier connections.

The first of these refusals that applies is the only line sent.

| Refusal | Why |
|-|-|
| `ERR bad` | The line is malformed or too long, the list is empty or out of order, or a number is out of range. |
| `ERR denied` | It came to the publishers' port. |
| `ERR missing` | There's no such match. |
| `ERR conflict` | The last listed segment hasn't been published, or has another SHA-256. The name may now belong to a different match, so forget the history and send `WATCH`. |
| `ERR needs` | A listed segment needs one that isn't listed. |

## Running a server
`PUBLISHERS` is a list of `name:token` pairs, separated by commas. Matches are saved in the folder that `DATA` names, or else in ./data. Anyone who can connect may watch. There's no TLS, so publish over a network that you trust.

The server exits with 2 for a bad setting, such as a malformed address, with 3 if another server is using its data, and with 4 if that's too damaged to open. It exits with 1 for any other failure, such as an address that it can't listen on.

### A port for publishers
With one port, a *full house* of fans, which takes every connection, keeps publishers out. To prevent that, give publishers their own port:

    PUBLISHERS=studio:change-this-secret-token tmp/main --listen :9000 --publish 127.0.0.1:9001

The server prints `listening on HOST:PORT` and `publishing on HOST:PORT` as each is ready, in either order. The publishers' port gets its own thread and an eighth of the connections, rounded up, and takes every request but `WATCH` and `RESUME`. The `--listen` port gets the rest, and takes only `MATCHES`, `WATCH` and `RESUME`. A request on the wrong port gets `ERR denied`. Anyone who can reach the publishers' port can take up its connections, so keep it off the public network.

### Memory and disk
To limit the server's memory, set `STET_MEMORY`, as in `STET_MEMORY=1G`. Each MiB allows one connection.

Every saved match's tags stay in memory. The very largest match, with 50,000 segments that each need 32 others, takes 6 MiB for them, and the server needs at least 256 MiB to serve it. With a full house and uploads of 16 MiB, 256 MiB is enough for two such matches, and 384 MiB for seven. Beyond that, raise the limit or delete old matches, or else pictures may stop, and large uploads may fail and have to be sent again.

Fans also take turns at the processor. A full house of one of the largest matches can wait about a second for a turn, so its segments should last longer than that.

An upload of over 64 KiB is kept in a nameless file in `DATA` until it has been saved, so allow 16 MiB of disk for each publisher. Uploads are saved as many at a time as fit in an eighth of the memory, and the rest wait their turn.

### If saved footage is damaged
The store finds damage when it reads it, and logs `damaged_row` or `NAME.table is damaged`. The server doesn't repair it.
- **Fans** are cut off at a damaged segment, and never sent wrong footage. Sending that segment again gets `OK`, but doesn't mend it.
- **Any match can still be deleted,** the damaged one too, and its name used again.
- **Some space may not come back.** A deleted match keeps its segments from the first to a little past the damage, on disk, and their tags in memory. Each `DELETE` tries them again, and logs that it can't free them. The store also can't merge the damaged file, so it may keep footage of other deleted matches.
- **Writes may stop.** Once enough is waiting to be merged, the store refuses them, and they get `ERR down`. A restart doesn't help. If the damage is to the store's own rows, the server won't start.

To get a sound server again, stop it, and replace the damaged file in `DATA/store` with the file of that name from a backup. Start it, and send any `DELETE` to free the space. If no backup has that file, start with a new, empty `DATA`, and publish the matches again.

## What's proved, and what's tested
The proofs about fans cover what the server decides, for any match, deadline and stall, from the lines that it has read so far. They assume a player that plays each segment once it's confirmed and the one before has ended, except while it's paused. They take the word of the store and the cache that they keep what they're given, and of a fan who resumes for what they have watched.

| Promise | What's proved | Limits of the proof |
|-|-|-|
| **Order and lead-up** | Segments play in match order, none twice, and each after all of its lead-up. A fan stays with the match that they began with, even if a new one takes its name. Between decisions it can only gain segments, so what they have seen still has its lead-up. | That the store and the cache keep their word is only tested, so the lead-up is also checked before each decision. |
| **Required moments** | These are just the score changes, the segments of importance 9 and the newest segment. One that can still be played is never skipped, and nor is its lead-up. | Which skips are reported as `MISSED` is only tested. |
| **The joining time** | It's the fan's deadline, unless the required moments and their lead-up alone run past it, and then it's when those end. Every change to it is announced. A deadline only moves for a live fan who falls behind, and couldn't begin another segment by then. | It's a forecast, from what's queued on the fan's screen and the best of their last three downloads. A new goal, a stall or a pause can change it. The choice between `JOIN` and `LATE` is only tested. |
| **The plan** | Until a fan joins, their plan begins with what plays next, has the required moments and all lead-up, and ends by the joining time. Every change to it is announced. In a growing match, a highlight leaves time for a goal or a segment of importance 9 that is still the newest, if that can be played. | The search for highlights isn't proved. That they fit the time and have their lead-up is checked on every plan, and the proofs rely on that check. |
| **Joining and staying live** | A fan is told as they join, which is on the newest segment or just after it. By then their list of skips has each segment that didn't play, once, and no others. A live fan whose backlog is within the allowance stays live, and gets every segment whose lead-up they have seen. | |
| **No early score** | A score isn't released until its segment, and all that was queued ahead of it, has had time to play. Paused time doesn't count. A pause begins no later than when its `PAUSE` is read, and lasts until its `PLAY` is read. | That a `PAUSE` which is read late counts from early enough is only tested. That the clock hasn't run backward is checked on every read. |
| **Hearing the fan first** | Once a request has had its first answer, scores and segments go by a time after which the server found nothing more to read from that fan. It looks again between deciding on a segment and sending it. | That the exception lasts only until that answer is only tested. |
| **Pacing** | A player is ready for another segment just when it isn't paused, and the last has been confirmed and has begun to play. | That no footage is sent sooner is checked for every segment. |
| **Pausing** | While the server has a fan as paused, it counts their picture as stopped, and chooses no segment for them. If the pause ends within the hour, they carry on from the same spot. No line but `PAUSE` begins a pause, and none but `PLAY` ends one. A repeat of either changes nothing, and a pause doesn't change how a download is timed. | It's only tested that each `PAUSE` and `PLAY` takes effect, even in a download or on a server that has been stopped for a while, and that an hour's pause ends with `ERR stalled`. |
| **Resuming** | A history is accepted just when its last segment is in the match with that SHA-256, and it has all of its lead-up. Otherwise the reason is `conflict` or `needs`, in that order. The fan carries on from just that history, so the rows above cover them too, and they're never sent footage at or before its last segment. | |
| **Joining after a drop** | A fan who resumes is live at once just when their backlog is within the allowance. They then join right after their last segment, with nothing more skipped. Either way, their list starts from segment 0. The score that's chosen to send again is that of the last listed segment that has one. | That the score is sent, and comes first, is only tested. |
| **Uploads** | An upload passes its check just when its size and SHA-256 match. The next segment of a live match is then saved with the bytes that were sent, provided that it needs only earlier ones. A segment that's sent again is accepted just when its tags are the same. | Reading footage back for a fan, and that confirmed segments survive a crash, are only tested. |
| **Saved segments** | A segment's tags and footage never change, and are only removed once its match has been deleted. It's only published with all of its footage, and is removed with all of it. A match's count moves just with the segments that are added to it, and a new match never gets an earlier one's id. These are checked on every write too. | |
| **Ending and deleting** | Ending a match marks it as ended, deleting one frees its name, and no write changes another match's status or count. | That all of a deleted match's space is freed is only tested. |
| **Who may write** | No write is made for a client until the token check has accepted them. With `--publish`, no write is made for a client of the `--listen` port, and no token is checked there. | The token check itself is only tested. |

**These promises are only tested:**
- Requests are parsed rightly, each calls for the right write, and `MATCHES` lists the matches.
- Decisions go by the deadline that was asked for, and by whether the match has really ended.
- The lines that are sent say what was decided, and segments and scores are sent as soon as they're due, after a pause too.
- The highlights are good ones, and the time that's kept for a passage of play is enough.
- A crowd of fans leaves publishers their connections. In the memory that's asked for above, no upload is cut off and no fan's picture stops.
- Matches can be deleted after footage is damaged, and a write that the store stops gets `ERR down`.

## The code
The server is in src/.
- **main.stet** reads the settings and opens the ports. **talk.stet** handles a connection, with **request.stet** to parse it and **refusal.stet** for the reasons to say no. It hands over to publishing.stet or watching.stet.
- **publishing.stet** carries out a publisher's commands. **spool.stet** takes in an upload, and **footage.stet** checks it. **state.stet** has the saved tables, and **state_rules.stet** has the rules for changing them.
- **segment.stet** defines a segment's tags, and **timelines.stet** caches each match's, so that its fans share one copy.
- **watching.stet** is the loop that serves one fan. **progress.stet** keeps their place and works out each *turn*, which chooses their next segment. **turn_queue.stet** has them wait in line for that, and **sending.stet** sends the result.
- **inbox.stet** listens to a fan, even while the server is sending, and **lines.stet** splits what it reads. **earliest.stet** works out how early a `PAUSE` can have arrived, from the idle time that **attention.stet** measures.
- **catch_up.stet** has the rules of a turn, with **plan.stet**, **lead_up.stet**, **highlights.stet** and **runs.stet**. **history.stet** checks what a fan who resumes has watched, **player.stet** times segments and scores, and **notices.stet** writes the lines. None of these waits or reads a clock.

### Running the checks
    stet prove --thorough
    stet test --thorough --scripts

- A module's own tests are beside it, as player.tests is, and share **samples.tests**.
- **main.tests** and **src/scenes/** run the whole server on a simulated network, disk and clock, with a file for each subject, crashes included. They share **stage.tests** and **scripted_fan.tests**. In whole matches, **recording.tests** watches as fans who stall, pause, drop and resume, and **audience.tests** works out for itself what the rules allow each of them, and when.
- The scripts in **test/** run the built server at the largest sizes, under a memory limit. They fill both ports, stall crowds partway through the longest request, plan and list, stop the server while fans press `PAUSE` and `PLAY`, and damage its files. They share **harness.stet**, **samples.stet**, **crowds.stet** and **pictures.stet**.
- The scripts in **slow/** take too long for the commands above. Run each by hand in an empty folder, like this one:

      stet build && stet build slow/seven_matches.stet -o tmp/seven_matches
      (bin=$PWD/tmp; cd "$(mktemp -d)" && PROGRAM=$bin/main PORT=9000 $bin/seven_matches)
