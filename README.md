# Catching Up to Live

A TCP server that paces a late viewer through a match's recorded segments, and chooses what to skip so that they reach the live edge on time. A publisher uploads each segment with its importance and the earlier segments that it needs. A viewer says how soon they want to be live, and the server plans again before every segment, as the match grows, downloads stall and the viewer pauses.

## Running it

    stet build
    PUBLISHERS=studio:change-this-secret-token tmp/main --listen 127.0.0.1:9000

`PUBLISHERS` is a list of `name:token` pairs, separated by commas. Matches are saved in the folder that `DATA` names, or in ./data. In another terminal, this plays a match at sixty times its speed, to a fan who is forty minutes late and wants to be live in ten:

    python3 demo.py 9000 change-this-secret-token

To limit its memory, set `STET_MEMORY`, as in `STET_MEMORY=1G`. Each MiB allows one connection, and the largest matches need 256 MiB. Every saved match's tags stay in memory, and take up to 6 MiB. With a full house and uploads of 16 MiB, 256 MiB is enough for two of the very largest, and 384 MiB for seven. Beyond that, raise the limit or delete old matches, or large uploads may fail and pictures may stop. Fans also take turns at the processor. A full house of one of the largest matches can wait about a second for a turn, so its segments should last longer than that.

An upload of over 64 KiB is kept in a nameless file in `DATA` until it has been saved, so allow 16 MiB of disk for each publisher. Uploads are saved as many at a time as fit in an eighth of the memory, and the rest wait their turn.

With one port, a full house of viewers keeps publishers out. To prevent that, give them their own:

    PUBLISHERS=… tmp/main --listen :9000 --publish 127.0.0.1:9001

The server prints `listening on HOST:PORT` and `publishing on HOST:PORT` as each is ready, in either order. The publishers' port gets its own thread and an eighth of the connections, rounded up, and takes every request but `WATCH` and `RESUME`. The `--listen` port gets the rest, and takes only `MATCHES`, `WATCH` and `RESUME`. A request on the wrong port gets `ERR denied`. Anyone who can reach the publishers' port can take up its connections, so keep it off the public network. The server exits with 2 for a malformed address, and with 1 if there's one that it can't listen on.

Anyone who can connect may watch. There's no TLS, so publish over a network that you trust.

### If saved footage is damaged
The store finds damage when it reads it, and logs `damaged_row` or `NAME.table is damaged`. The server doesn't repair it.
- **Fans** are cut off at a damaged segment, and never sent wrong footage. Sending that segment again gets `OK`, but doesn't mend it.
- **Any match can still be deleted,** the damaged one too, and its name used again.
- **Some space may not come back.** A deleted match keeps its segments from the first to a little past the damage, on disk, and their tags in memory. Each `DELETE` tries them again, and logs that it can't free them. The store also can't merge the damaged file, so it may keep footage of other deleted matches.
- **Writes may stop.** Once enough is waiting to be merged, the store refuses them, and they get `ERR down`. A restart doesn't help. If the damage is to the store's own rows, the server won't start.

To get a sound server again, stop it, and replace the damaged file in `DATA/store` with the file of that name from a backup. Start it, and send any `DELETE` to free the space. If no backup has that file, start with a new, empty `DATA`, and publish the matches again.

## The protocol
A message is a line of words, of up to 1 KiB for any request but `RESUME`, and times are in milliseconds. A refusal is `ERR reason`, and closes the connection. src/refusal.stet explains each reason but `down`, which means that the store failed and a write may or may not have been saved. Every write is safe to send again.

| Request | Reply | What it does |
|-|-|-|
| `MATCHES` | `OK n`, then n lines of `name live\|ended segments length` | Lists the matches. |
| `WATCH match within` | see below | Watches a match, to be live within that time. |
| `RESUME match within watched sha256` | as for `WATCH` | Carries on watching after a dropped connection. |
| `AUTH token` | `OK` | Allows the requests below. |
| `OPEN match` | `OK next_index` | Starts a match, or says where to carry on. |
| `SEGMENT match index duration importance needs score size sha256`, then `size` bytes | `OK` once it's on disk | Publishes the next segment. Indexes start at 0. |
| `END match` | `OK` | Ends a match, which can still be watched. |
| `DELETE match` | `OK` | Removes a match and its footage. |

- `importance` is from 0, which is dead time, to 9, which is required.
- `needs` is the segment's lead-up, such as `44,46`, or `-`.
- `score` is the new score, such as `2-1`, if it changes in this segment, or else `-`. A score makes a segment required.
- A match's name has up to 64 of `a-z`, `0-9`, `-` and `_`. There can be 10,000 matches of 50,000 segments. A segment can last from 1 ms to a minute, take 16 MiB and need 32 others.
- Joining times are only reliable when segments outlast the viewer's round trip. Three shorter ones in a row make any connection look slow, which brings a `LATE` that's far too late, and costs highlights.

After `WATCH` or `RESUME`, the server sends these. `time` counts from that request, and `start`, `from` and `to` from the start of the match.

| Line | Meaning |
|-|-|
| `JOIN time` | You'll be live by then. It's the time that you asked for, unless you fell behind after joining. |
| `LATE time` | The required moments don't fit, so you'll be live then instead. A later `JOIN` or `LATE` replaces either. |
| `PLAN 0,13-14,31` | These segments are to play before you join. It's sent again when it changes, and `LIVE` cancels what's left of it. |
| `SEGMENT index start duration size sha256`, then `size` bytes | Play this next. **Send `GOT index` once you have all of it.** The next comes when this one is due to begin playing. |
| `SCORE index 2-1` | The score changed in that segment, which you have now had time to watch. |
| `SKIPPED first last from to` | You didn't see these segments. The list comes just before `LIVE`, and any later skips as they happen. |
| `MISSED index` | That skipped segment was a required moment, but its lead-up had been skipped before it was published, or your `RESUME` passed over it or its lead-up. |
| `LIVE index` | From that segment on, you're live. |
| `END` | The match is over, and you have played it to the end. |

NOTES.md says how segments are chosen.

### Pausing
After `WATCH` or `RESUME`, a player may send these as well as `GOT`, any number of times, while catching up or live.

| Line | Meaning |
|-|-|
| `PAUSE` | The fan's picture has stopped. While paused, it changes nothing. |
| `PLAY` | It carries on from the same spot. While playing, it changes nothing. |

Neither gets a reply. Either gets `ERR bad` if it has more words, or comes before the request to watch. **Send each as it happens,** even partway through a download, since scores are timed by them.
- No new segment is sent to a paused fan, and a `SCORE` or `END` waits for its footage to play. After `PLAY`, the next segment comes when the one before begins to play, or at once if that has begun.
- **On a busy server a score may come late, but never early.** The server reads all that a fan has sent before each score and segment. A `PAUSE` that it reads late counts from the earliest that it can have arrived, and a `PLAY` from when it's read. So the rest of that connection's scores and segments come later, by about as long as the server was behind. If more lines had arrived after the `PAUSE`, or the system isn't Linux, that can be as much as all the time that it was busy since the fan's last line or segment.
- **Keep reading, and send `GOT` as usual.** A download that's under way carries on, as does one that crossed with the `PAUSE`. It's timed as ever, and is still due within five minutes. The pause itself never counts as a slow connection.
- The match doesn't wait, and nor does the deadline. Times count from the request, pauses included, and the server plans again with the next segment. So a pause can cost highlights or bring a `LATE`, and a live fan whose backlog has passed ten seconds plus the match's longest segment catches up again.
- Once a single pause has lasted an hour, the fan gets `ERR stalled`, and can come back by `RESUME`.
- A pause belongs to its connection, and isn't saved. Every connection begins by playing, so reconnect when the fan wants to carry on, or else send `PAUSE` again.

### Carrying on after a drop
The server remembers nothing about a fan, so a player has to **keep two things** for the match, over all of its connections:
- The index of every segment that has played to its end. A `GOT` isn't enough, so leave out one that was only downloaded or was cut short.
- The `sha256` from the `SEGMENT` line of the last of those.

When it reconnects, it should throw away any footage that's queued, and **send both**, as in `RESUME final 60000 2-3,8 9f86…`. If no segment has finished, send `WATCH`. This works at any later time, after a restart too, and any number of times.
- `within` counts from the `RESUME`. To keep the fan's first deadline, send what is left of it, or 0.
- `watched` is written like `PLAN`. Its parts ascend and don't overlap, though they may touch, as in `2,3`. The line may take 256 KiB, which is enough for any history if neighbors are joined into ranges.

Listed segments serve as lead-up. The others before the last are skipped for good, and all after it are still to come. Then:
1. If a listed segment has a score, the first line is the `SCORE` of the last such one, which the fan may have had already.
2. If the footage between the last listed segment and the newest is at most ten seconds plus the match's longest segment, the fan is live at once, even in a match that has ended. They get `JOIN within`, the list of skips, and `LIVE` with the index after their last. Otherwise they catch up as after `WATCH`.
3. Either way, the list before `LIVE` starts from segment 0, so it replaces any skips from earlier connections.

The first of these refusals that applies is the only line sent.

| Refusal | Why |
|-|-|
| `ERR bad` | The line is malformed or too long, the list is empty or out of order, or a number is out of range. |
| `ERR denied` | It came to the publishers' port. |
| `ERR missing` | There's no such match. |
| `ERR conflict` | The last listed segment hasn't been published, or has another SHA-256. The name may now belong to a different match, so forget the history and send `WATCH`. |
| `ERR needs` | A listed segment needs one that isn't listed. |

## What's proved, and what's tested
The proofs about viewers cover what the server decides, from the lines that it has read so far. That it sends them in time is only tested.

**Proved of each decision** about what a viewer gets next, for any match, deadline and stall:
- Segments play in match order, none twice, and each after all of its lead-up.
- The required moments are just the score changes, the segments of importance 9 and the newest segment. One that can still be played is never skipped, and nor is its lead-up.
- The joining time is the viewer's deadline, unless the required moments and their lead-up alone run past it, and then it's when those end. Every change to it is announced. A deadline only moves for a live viewer who falls behind, and couldn't begin another segment by then.
- That time goes by what's queued on the viewer's screen, and by the best of their last three downloads. It's a forecast, which a new goal, a stall or a pause can change.
- Until they join, the viewer's plan begins with what plays next, has the required moments and all lead-up, and ends by the joining time. Every change to it is announced.
- While the match is growing, a highlight leaves time for a goal or a segment of importance 9 that is still the newest, if that can be played.
- They're told as they join, which is on the newest segment or just after it. By then the list of skipped segments has each one that didn't play, once, and no others.
- A live viewer whose backlog is at most ten seconds plus the match's longest segment stays live, and gets every segment whose lead-up they have seen.

**Proved of resuming,** taking the fan's word for what they have watched:
- A history is accepted just when its last segment is in the match with that SHA-256, and it has all of its lead-up. Otherwise the reason is `conflict` or `needs`, in that order.
- The fan carries on from just that history, so the proofs above cover them too. They're never sent footage at or before the last segment that they watched.
- The score that's chosen to send again is that of the last listed segment that has one. That it's sent, and first, is only tested.
- They're live at once just when their backlog is within the allowance. They then join right after their last segment, with nothing more skipped. Either way, their list starts from segment 0.

**Proved from one decision to the next,** taking the word of the store and the cache that they keep what they're given:
- A viewer stays with the match that they began with, even if a new one takes its name. Between decisions it can only gain segments, so what they have seen still has its lead-up. That lead-up is also checked before each decision.

**Proved of timing,** for a player that plays each segment once it's confirmed and the one before has ended, except while it's paused:
- A score isn't released until its segment, and all that was queued ahead of it, has had time to play. Paused time doesn't count, from when the server takes the `PAUSE` to have arrived until it reads the `PLAY`. That the first is early enough is only tested.
- Once a request has had its first answer, scores and segments go by a time after which the server found nothing more to read from that viewer. It looks again between deciding on a segment and sending it. That the exception lasts only until that answer is tested, and not proved.
- The player is ready for another segment just when it isn't paused, and the last has been confirmed and has begun to play. That no footage is sent sooner is checked for every segment.
- While the server has a viewer as paused, it counts their picture as stopped, and chooses no segment for them. If the pause ends within the hour, they carry on from the same spot. A pause doesn't change how a download is timed, and a repeated `PAUSE` or `PLAY` changes nothing.
- No line but `PAUSE` begins a pause, and none but `PLAY` ends one. That each does take effect is only tested.

**Proved of every write,** and checked on each one too:
- A segment's tags and footage never change, and are only removed once its match has been deleted. A segment is only published with all of its footage, and is removed with all of it.
- A match's count moves just with the segments that are added to it, and a new match never gets an earlier one's id.

It's also proved that an upload passes its check just when its size and SHA-256 match. The next segment of a live match is then saved with the bytes that were sent, provided that it needs only earlier ones. These proofs take the store's word that it keeps what it's given.

It's proved as well that no write is made for a client until the token check has accepted them. With `--publish`, no write is made for a client of the `--listen` port, and no token is checked there. Ending a match marks it as ended, deleting one frees its name, and no write changes another match's status or count. A segment that's sent again is accepted just when its tags are the same.

**Checked as the server runs.** The search for optional highlights isn't proved. That they fit the time and have their lead-up is checked on every plan, and the proofs above rely on that check.

**Only tested:**
- That each request calls for the right write, and that decisions go by the deadline that was asked for, and by whether the match has really ended.
- That the lines sent say what was decided, including the choice between `JOIN` and `LATE`, and which skips are `MISSED`.
- That segments and scores are sent as soon as they're due, after a pause too.
- That every `PAUSE` and `PLAY` is heard, even in a download or by a server that has been stopped for a while, and that an hour's pause ends with `ERR stalled`.
- Reading footage back for a viewer, that the store and the cache keep their word, and that confirmed segments survive a crash.
- How good the highlights are, and that the time kept for a passage of play is enough.
- Parsing, the token check itself, `MATCHES`, and that sweeping frees all of a deleted match.
- That a crowd of viewers leaves publishers their connections, and that in the memory asked for, no upload is cut off and no fan's picture stops.
- That matches can be deleted after footage is damaged, and that a write which the store stops gets `ERR down`.

The tests include whole simulated matches with several fans, some of whom pause, or drop and resume. Each fan works out for themselves what the rules allow, and checks the lines that they get and when those come. There are also crashes during an upload and a `DELETE`, and a run of the built server at the largest sizes, under a memory limit, with crowds that stop partway through the longest request, plan and list, or keep pressing `PAUSE` and `PLAY`. Other scripts fill both ports with publishers and fans, stop the server while fans press, and damage its files. Those in slow/ are too slow for the gate, so run each by hand, in an empty folder:

    stet build && stet build slow/NAME.stet -o tmp/NAME
    PROGRAM=…/tmp/main PORT=9000 …/tmp/NAME

## The code
- **talk.stet** handles a connection, with **request.stet** to parse it. It hands over to **publishing.stet** or **watching.stet**.
- **state.stet** has the saved tables, **state_rules.stet** has the rules for changing them, **spool.stet** takes in an upload, and **footage.stet** checks it.
- **timelines.stet** caches each match's tags, so that its viewers share one copy.
- **inbox.stet** takes in a viewer's lines, and listens for a pause even while the server is sending. **attention.stet** measures how late it can have read one.
- **history.stet** checks what a fan who resumes has watched, and finds their latest score.
- **catch_up.stet** decides each turn, from **plan.stet**, **lead_up.stet** and **highlights.stet**. **player.stet** times segments and scores, and **notices.stet** writes the lines, a part at a time. None of these waits or reads a clock.
- **recording.tests** watches a simulated match, and **audience.tests** judges what it was sent.
