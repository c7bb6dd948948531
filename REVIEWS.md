# Reviews

Bugs 1 to 6 below have been fixed. What's listed for the owner to decide is still open.

## 2027-01-08, at e59bd4b
There are three bugs, and each needs a busy server. All were seen in the built program, with `--publish`, over loopback on four cores. Fans confirm each segment at once, and times are in ms from the fan's request.

A *largest match* has ended, with 50,000 segments of 2,000 ms and five bytes. The even ones have importance 1 and need up to 32 even ones just before them, and the odd ones have importance 0. Each fan in a *crowd* sends `WATCH match 600000`.

### Bug 1: a paused fan is sent a score that they haven't watched, or a new segment
**Input.** There's no memory limit. The match `g` has three segments of 2,000 ms. Segment 0 has the score 1-0, and segment 1 has 2-0. A fan sends `WATCH g 60000`, then `PAUSE` at 1500, and never `PLAY`. At 1480, a crowd of 1,000 who are already connected ask for one largest match.

**Right answer.** No `SCORE`, since 500 ms of its footage hasn't played (SPEC.md, and rule 3). NOTES.md says that a `PAUSE` counts from when it reaches the server.

**What it did.** It sent `SCORE 0 1-0` at about 2600, over a second after the `PAUSE`, in both of two tries. With the `PAUSE` at 1900 and the crowd at 1880, 220 fans are enough, or 3,000 fans of an ordinary match of 90 minutes. It also happened with no burst of requests, beside the crowd of bug 2.

**A segment gets through too,** against rule 14. A fan is live on a match with one segment of 500 ms. The same 1,000 ask at 1000, the fan sends `PAUSE` at 1100, and segment 1 is only published at 1400. They were sent it by 1460, in all four tries.

### Bug 2: other matches' fans stop a fan's picture and make them late, in the memory that README.md asks for
**Input.** With `STET_MEMORY=384M`, a crowd of 320 is spread evenly over seven largest matches. Nothing is being uploaded. The match `h` has ended, with 30 segments of 2,000 ms, all of importance 5 and with no other tags. Five seconds after the crowd, a fan sends `WATCH h 15000`.

**Right answer.** Segments 0 to 6 with no break, and `LIVE 29` at 12000. Only required moments, the fan's connection or their pauses can make them late (rule 5), and there are none. That's what they get if the crowd watches just two of the matches, or if there's no memory limit.

**What it did.** In all three tries, segments came up to 3.5 s apart, so the picture kept stopping, and segment 6 was dropped. Once the fan got `LATE 15453`. Twice they got only `JOIN 15000`, and then `LIVE 29` at about 24000. Their first line took 8 to 11 s, which may be the listener holding off callers, but the times that they were told leave that wait out.

### Bug 3: uploads are cut off beside a crowd, in the memory that README.md asks for
**Input.** With `STET_MEMORY=256M` and a new store, a crowd of 210 is spread over two largest matches. Twenty times, 2 s apart, a publisher connects and sends `AUTH`, `OPEN z`, one segment of 16 MiB of random bytes, and `DELETE z`.

**Right answer.** `OK` each time. No crowd can stop a match from being published (rule 9), and README.md says that 256 MiB is enough for this.

**What it did.** It reset the connection, with no reply, on the 4th, 11th and 18th uploads, and logged `task stopped: Memory`. Another run also lost 3 of 20. The next upload went through each time. None failed without the crowd, without the `DELETE`s, or with matches of 2,700 segments.

### For the owner to decide
README.md or NOTES.md allows each of these, but it could hurt a user. All were tried.
- **A fan can lose the rest of a match, and its score.** `WATCH m 600000` skipped 19 segments of importance 0, with ten minutes to spare. Then a goal needed segment 17, and each later segment needed the one before. The fan got `MISSED 20`, only `SKIPPED` lines from then on, and `END` with no score. Should they be told a missed score, or be offered a way back?
- **A fan may never join.** If every segment needs the one before, a late fan gets a later `LATE` with each segment.
- **`RESUME` can give away a score.** A match was deleted and published again, with a goal in segment 0 and the same advert as before in segment 1. A fan who resumed the old match from `0-1` was sent `SCORE 0 1-0`, and never its footage.
- **Short segments bring a false `LATE`.** After three of 1 ms, over a round trip of 30 ms, a fan with 60 s for a match of 24 s got `LATE 180121`. The next segment took it back.
- **Strangers can fill the server by pausing.** With one port and 256 MiB, 256 paused fans left a publisher with `ERR busy`. With two ports, a full house shuts out only other fans.

### Tried, with nothing found
- The ticket's cases in real time, but for the pause of a whole hour. `PAUSE` and `PLAY` split across packets, with CRLF, along with the request, and thousands of times over.
- A pause in a download of 16 MiB that went unread for 280 s and for 320 s, a `GOT` that never came, half a line for 400 s, and 500 s of silence at half-time.
- An empty match, one deleted and replaced in a pause, malformed histories, the limits of lines and numbers, footage that looks like requests, repeated writes and a write with no token.
- Eight publishers of 16 MiB at once in 256 MiB, and newcomers to a full house of paused and stalled fans.
- Six kills during uploads, after which all 1,742 confirmed segments were there, and the 1,741 that were read back were intact. A second server on the same data exits with 3, and a server whose table file was cut short exits with 4.

## 2027-01-09, at 86e9769
This review looked where the first didn't: fans beside several publishers, footage of a real size, damaged files, slow links and growing matches. There are three more bugs, and none needs a crowd. The setup and the terms are as above. A *busy publisher* has a match of its own, and sends it segments of 16 MiB of random bytes, each as soon as the last is answered.

### Bug 4: two publishers stop a lone fan's picture, and can make them late
**Input.** With `STET_MEMORY=256M`, the store has two largest matches, which nobody is watching, and bug 2's match `h`. The only fan sends `WATCH h 15000`. A second later, two busy publishers begin, and carry on for about 20 s.

**Right answer.** Segments 0 to 6 with no break, and `LIVE 29` at 12000 (rule 5). NOTES.md says that play only stops if saving an upload outlasts a segment. These segments last 2 s, and no confirmed upload took over 1.1 s. The fan does get that answer beside one busy publisher, or with no memory limit.

**What it did.** The picture stopped in five of six tries, and in four the fan lost highlights. At worst they got segment 2 at 2001, and then nothing until `LATE 16801` and `SKIPPED 3 28`. With four busy publishers and only `h` in the store, one fan in three got `LATE 25738`.

### Bug 5: uploads that overlap are cut off, with no fans at all
**Input.** With `STET_MEMORY=256M` and a new store, publish one ordinary match, with 2,700 segments of 1 MB. Then two busy publishers run for 20 s, and reconnect if they're cut off.

**Right answer.** `OK` each time. README.md says that 256 MiB is enough for uploads of 16 MiB, even beside a full house and two of the largest matches. It allows 32 publishers there.

**What it did.** It reset the connection, with no reply, on 17 of 119 uploads, and on 20 of 142 in a second try. It logged `task stopped: Memory`. None failed with one publisher, or before the first match was saved, which may be why the first review saw none. These fail in the same way:
- With two largest matches saved, four publishers each send 16 MiB at the same moment, every 2 s. That lost 5 of 40, in both tries.
- In a new store, four uploads hang after 15 of their 16 MiB, as on a dead link. A fifth publisher's 16 MiB is then reset.

### Bug 6: after one damaged byte of footage, every `DELETE` fails
**Input.** Publish `p`, with 60 segments of 2 MiB, and `other`, with one of five bytes. Stop the server, and flip one bit of the footage of `p`'s segment 3, in its `.table` file under DATA/store. Start it again, and send `DELETE p`, `DELETE other` and `DELETE nosuch`, each on a new connection.

**Right answer.** `OK` for the last two, which have nothing to do with the damage. For the first, `OK`, or else `ERR down`, which README.md gives for a store that failed.

**What it did.** In both tries, each connection was reset with no reply, and the log showed a panic with `damaged_row`. A `DELETE` before `DELETE p` works, but every later one failed, after a restart too. Uploads still went through, so the disk only fills: 2,000 MiB that was published and deleted afterward was still there 15 s later. `stet doc DISK` warns that a damaged file soon stops writes, so part of this may be the store's.

### Bug 3 also turns the gate red, about one time in five
**Input.** Run `stet test --thorough --scripts` again and again. At line 45 of test/resume.stet, the server has 256 MiB and two matches of 50,000 segments, and 224 fans each leave a `RESUME` of 256 KiB unfinished. A publisher then uploads 16 MiB and deletes it, three times.

**Right answer.** `OK` each time (rule 9), which is all that the script asks.

**What it did.** It reset an upload in 7 of 32 runs, and once in CI. Each time it logged `task stopped: Memory`, and in the seven it had 192 or 193 MB in use, and the task had about 50 MB and asked for 20 MB more. The last 18 runs also logged which upload was under way, and both of their failures were on the third. Four of the seven failed again when stet ran the script alone, though it passed 24 of 24 runs by hand on `stet build`'s program. So a green gate doesn't show that bug 3 is fixed.

### For the owner to decide
- **A damaged segment can't be mended, and traps its fans.** Before bug 6's `DELETE`, a fan was cut off at segment 3, and again on each `RESUME`. No wrong footage was sent. But a publisher who sent that segment again got `OK`, and it stayed damaged. README.md says nothing of backups.
- **The first review's lost goal came up by chance too.** In random growing matches, whose segments may need one up to five back, 35 of 1,500 fans were told `MISSED` for a goal, and never got its score.

### Tried, with nothing found
- An hour in real time: `ERR stalled` at 3600509, also with a second `PAUSE` halfway. A pause of 3,599 s carried on, as did two of half an hour back to back. A publisher was kept for 3,590 s of silence, and dropped by 3,610 s.
- Those 1,500 fans, some of whom paused, resumed or were slow. A separate client checked order, lead-up, footage, skips, scores and joining times. In the first batches, which began 300 fans at once, 23 joined over 60 ms late. None did once they were spread out and timed from their first line.
- Links from just fast enough to seven times too slow, 50,000 segments of 20 ms, and 50,000 of a minute that each need the one before.
- Stores of 10 GB, with four matches uploaded at once, 800 fans of 1 MB segments from a cold cache, a restart, and a `DELETE` beside a fan and a publisher. Deleting everything gave the space back.
- 8,000 live fans beside a fast upload of another match, a flood of pipelined `MATCHES`, pipelined uploads that took 150 s, and a publisher who half-closes.
- One core, 32 MiB, a full house with only 256 file descriptors, SIGTERM during an upload and a download, and a write that fails, which no fan saw.
- DATA behind a link, or removed while in use, which brings `ERR down`. The server won't start if a file is missing, or the journal is damaged or was cut short after a clean stop. If its tail is cut off after a kill, the server logs that and starts without those segments.

A disk that's really full wasn't tried.
