# Reviews

## 2027-01-08, at e59bd4b
There are three bugs, and each needs a busy server. All were seen in the built program, with `--publish`, over loopback on four cores. Fans confirm each segment at once, and times are in ms from the fan's request.

A *largest match* has ended, with 50,000 segments of 2,000 ms and five bytes. The even ones have importance 1 and need up to 32 even ones just before them, and the odd ones have importance 0. Each fan in a *crowd* sends `WATCH match 600000`.

### Bug 1: a paused fan is sent a score that they haven't watched, or a new segment
**Input.** There's no memory limit. The match `g` has three segments of 2,000 ms. Segment 0 has the score 1-0, and segment 1 has 2-0. A fan sends `WATCH g 60000`, then `PAUSE` at 1500, and never `PLAY`. At 1480, a crowd of 1,000 who are already connected ask for one largest match.

**Right answer.** No `SCORE`, since 500 ms of its footage hasn't played (SPEC.md, and rule 3). NOTES.md says that a `PAUSE` counts from when it reaches the server.

**What it did.** It sent `SCORE 0 1-0` at about 2600, over a second after the `PAUSE`, in both of two tries. With the `PAUSE` at 1900 and the crowd at 1880, 220 fans are enough, or 3,000 fans of an ordinary match of 90 minutes. It also happened with no burst of requests, beside the crowd of bug 2.

**A segment gets through too,** against rule 14. A fan is live on a match with one segment of 500 ms. The same 1,000 ask at 1000, the fan sends `PAUSE` at 1100, and segment 1 is only published at 1400. They were sent it by 1460, in all four tries.

### Bug 2: other matches' fans stop a fan's picture and make them late, in the memory that README.md asks for
**Input.** With `STET_MEMORY=384M`, a crowd of 320 is spread evenly over seven largest matches. Nothing is being uploaded. The match `h` has ended, with 30 segments of 2,000 ms, all of importance 5 and with no other tags. Five seconds after the crowd, a fan sends `WATCH h 15000`.

**Right answer.** Segments 0 to 6 with no break, and `LIVE 29` at 12000. Only required moments, the fan's connection or their pauses can make them late (rule 5), and there are none. That's what they get if the crowd watches just two of the matches, or if there's no memory limit.

**What it did.** In all three tries, segments came up to 3.5 s apart, so the picture kept stopping, and segment 6 was dropped. Once the fan got `LATE 15453`. Twice they got only `JOIN 15000`, and then `LIVE 29` at about 24000. Their first line took 8 to 11 s, which may be the listener holding off callers, but the times that they were told leave that wait out.

### Bug 3: uploads are cut off beside a crowd, in the memory that README.md asks for
**Input.** With `STET_MEMORY=256M` and a new store, a crowd of 210 is spread over two largest matches. Twenty times, 2 s apart, a publisher connects and sends `AUTH`, `OPEN z`, one segment of 16 MiB of random bytes, and `DELETE z`.

**Right answer.** `OK` each time. No crowd can stop a match from being published (rule 9), and README.md says that 256 MiB is enough for this.

**What it did.** It reset the connection, with no reply, on the 4th, 11th and 18th uploads, and logged `task stopped: Memory`. Another run also lost 3 of 20. The next upload went through each time. None failed without the crowd, without the `DELETE`s, or with matches of 2,700 segments.

### For the owner to decide
README.md or NOTES.md allows each of these, but it could hurt a user. All were tried.
- **A fan can lose the rest of a match, and its score.** `WATCH m 600000` skipped 19 segments of importance 0, with ten minutes to spare. Then a goal needed segment 17, and each later segment needed the one before. The fan got `MISSED 20`, only `SKIPPED` lines from then on, and `END` with no score. Should they be told a missed score, or be offered a way back?
- **A fan may never join.** If every segment needs the one before, a late fan gets a later `LATE` with each segment.
- **`RESUME` can give away a score.** A match was deleted and published again, with a goal in segment 0 and the same advert as before in segment 1. A fan who resumed the old match from `0-1` was sent `SCORE 0 1-0`, and never its footage.
- **Short segments bring a false `LATE`.** After three of 1 ms, over a round trip of 30 ms, a fan with 60 s for a match of 24 s got `LATE 180121`. The next segment took it back.
- **Strangers can fill the server by pausing.** With one port and 256 MiB, 256 paused fans left a publisher with `ERR busy`. With two ports, a full house shuts out only other fans.

### Tried, with nothing found
- The ticket's cases in real time, but for the pause of a whole hour. `PAUSE` and `PLAY` split across packets, with CRLF, along with the request, and thousands of times over.
- A pause in a download of 16 MiB that went unread for 280 s and for 320 s, a `GOT` that never came, half a line for 400 s, and 500 s of silence at half-time.
- An empty match, one deleted and replaced in a pause, malformed histories, the limits of lines and numbers, footage that looks like requests, repeated writes and a write with no token.
- Eight publishers of 16 MiB at once in 256 MiB, and newcomers to a full house of paused and stalled fans.
- Six kills during uploads, after which all 1,742 confirmed segments were there, and the 1,741 that were read back were intact. A second server on the same data exits with 3, and a server whose table file was cut short exits with 4.
