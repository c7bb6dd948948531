# Catching Up to Live

A TCP server that paces a late viewer through a match's recorded segments, and chooses what to skip so that they reach the live edge on time. A publisher uploads each segment with its importance and the earlier segments that it needs. A viewer says how soon they want to be live, and the server plans again before every segment, as the match grows and downloads stall.

## Running it

    stet build
    PUBLISHERS=studio:change-this-secret-token tmp/main --listen 127.0.0.1:9000

`PUBLISHERS` is a list of `name:token` pairs, separated by commas. Matches are saved in the folder that `DATA` names, or in ./data. In another terminal, this plays a match at sixty times its speed, to a fan who is forty minutes late and wants to be live in ten:

    python3 demo.py 9000 change-this-secret-token

Anyone who can connect may watch. There's no TLS, so publish over a network that you trust.

## The protocol
A message is a line of words, and times are in milliseconds. A refusal is `ERR reason`, and closes the connection. src/refusal.stet explains each reason but `down`, which means that the store failed and a write may or may not have been saved. Every write is safe to send again.

| Request | Reply | What it does |
|-|-|-|
| `MATCHES` | `OK n`, then n lines of `name live\|ended segments length` | Lists the matches. |
| `WATCH match within` | see below | Watches a match, to be live within that time. |
| `AUTH token` | `OK` | Allows the requests below. |
| `OPEN match` | `OK next_index` | Starts a match, or says where to carry on. |
| `SEGMENT match index duration importance needs score size sha256`, then `size` bytes | `OK` once it's on disk | Publishes the next segment. Indexes start at 0. |
| `END match` | `OK` | Ends a match, which can still be watched. |
| `DELETE match` | `OK` | Removes a match and its footage. |

- `importance` is from 0, which is dead time, to 9, which is required.
- `needs` is the segment's lead-up, such as `44,46`, or `-`.
- `score` is the new score, such as `2-1`, if it changes in this segment, or else `-`. A score makes a segment required.
- A match's name has up to 64 of `a-z`, `0-9`, `-` and `_`. There can be 10,000 matches of 50,000 segments. A segment can last a minute, take 16 MiB and need 32 others.

After `WATCH`, the server sends these. `time` counts from the `WATCH`, and `start`, `from` and `to` from the start of the match.

| Line | Meaning |
|-|-|
| `JOIN time` | You'll be live by then, as you asked. |
| `LATE time` | The required moments don't fit, so you'll be live then instead. A later `JOIN` or `LATE` replaces either. |
| `PLAN 0,13-14,31` | These segments are to play before you join. It's sent again when it changes. |
| `SEGMENT index start duration size sha256`, then `size` bytes | Play this next. **Send `GOT index` once you have all of it.** The next comes when this one is due to begin playing. |
| `SCORE index 2-1` | The score changed in that segment, which you have now had time to watch. |
| `SKIPPED first last from to` | You didn't see these segments. The list comes just before `LIVE`, and any later skips as they happen. |
| `MISSED index` | That skipped segment was a required moment, but its lead-up had been skipped before it was published. |
| `LIVE index` | From that segment on, you're live. |
| `END` | The match is over, and you have played it to the end. |

NOTES.md says how segments are chosen.

## What's proved, and what's tested
These are proved of each decision about what a viewer gets next, for any match, deadline and stall:
- Segments play in match order, none twice, and each after all of its lead-up.
- A required moment that can still be played is never skipped, and nor is its lead-up.
- The joining time is the viewer's deadline, unless the required moments and their lead-up alone run past it, and then it's when those end. Every change to it is announced. This goes by an estimate of the viewer's connection, which is only tested.
- By the time that a viewer is live, the list of skipped segments has all those that didn't play, and no others.

It's also proved that a score isn't released until its segment has been confirmed and that segment's duration has passed. That it also waits for the segments ahead of it to play is only tested.

The search for optional highlights isn't proved. That they fit the time and have their lead-up is checked on every plan, and the proofs above rely on that check. That a published segment's tags and checksum never change is checked on every write.

The rest is only tested: which segments count as required, how good the highlights are, pacing, that the lines sent say what was decided, parsing, tokens, checksums, and that confirmed segments survive a crash. The tests include whole simulated matches with several viewers, and the built server at the largest sizes.

## The code
- **talk.stet** handles a connection, with **request.stet** to parse it. It hands over to **publishing.stet** or **watching.stet**.
- **state.stet** has the saved tables, and **footage.stet** checks an upload.
- **catch_up.stet** decides each turn, from **plan.stet**, **lead_up.stet** and **highlights.stet**. **player.stet** times segments and scores, and **notices.stet** writes the lines. None of these waits or reads a clock.
