# Notes

## Open questions about the spec
None.

## Rules that must always hold
1. I see segments in match order, and none twice. After I resume, I'm never sent one at or before the last that I watched.
2. I never see a segment without having seen its lead-up, on this connection or before I resumed.
3. I never get a score before I've had time to watch the footage that it belongs to, however busy the server is. Time that I'm paused doesn't count. When I resume, I'm told the latest score that I've watched, and never one that I haven't.
4. No required moment is skipped to save time, and nor is its lead-up.
5. I'm live by the time that I asked for, or else I'm told the later time. Only required moments, my own connection or my own pauses can make me late. In the memory that README.md asks for, other fans and publishers can't, and they don't stop my picture.
6. When I reach live, I'm told exactly what I skipped.
7. The footage that I get is what the publisher sent, and a segment that was confirmed is never changed or lost in a crash.
8. While my backlog is within the allowance, I stay live and get every segment whose lead-up I've seen, even across a drop.
9. In the memory that README.md asks for, my upload is never cut off because of other publishers or fans. With a publishers' port as well, no crowd of viewers can stop my match from being published.
10. With a publishers' port, nothing sent to the viewers' port changes a match.
11. While I'm paused, no new segment is sent to me, however busy the server is, and after `PLAY` my stream carries on.
12. Damage to one match's footage doesn't stop another from being deleted. A write that the store can't carry out gets `ERR down`, and never a reset.

## Other rules that a user would notice

### Choosing segments
- The newest segment is a required moment, since nobody can join live without its lead-up. So a passage of play can make a viewer late though nobody has scored, and in a match where every segment needs the one before, a late viewer never joins.
- Order and lead-up outrank a new goal that needs footage which the viewer has already skipped. The goal isn't played, and nor is anything that needs it, which may be the rest of the match. To prevent that, a publisher can mark the foul as required, or have each segment need it until the penalty is taken.
- The score of a segment that was skipped is never sent.
- Spare time goes to the most important segments first, each with its lead-up, and to the earlier of two equals. Importance 0 plays only as a lead-up or live, so a viewer may join early.
- While a match is growing, the spare time is shared between the backlog and what's still to happen, in proportion to their lengths. The longest passage of play so far, less its last segment and up to a minute, is kept in hand as well, and so is the time to play the newest segment, if it's a goal or of importance 9.
- If a great many highlights have long lead-ups that don't fit, the search stops following lead-ups, and adds only highlights that need nothing more.

### Joining, and falling behind
- A viewer is live once they're sent the newest segment, which may be up to one segment before they see it. In a match that has ended, that's the last segment.
- A viewer is told `LATE` when new goals need time that highlights have already used, or when their first download overruns a plan that fitted exactly.
- A stall is replanned for when its `GOT` arrives, since the joining time can't be known before. Holding back a `GOT`, or part of its line, counts as a stall, paused or not.
- Three downloads in a row that take longer than their footage make a slow connection, and plans then allow for its speed.
- A live viewer who catches up again gets a new `JOIN` or `LATE`, list and `LIVE`. If their deadline has passed, they see only required moments, and the new time is a `JOIN` if there are none.
- Fans wait in line for their turns: one line for each match of over 5,000 segments, and one for all shorter matches. A turn takes a few milliseconds at the largest size. The wait doesn't count as part of a download.

### Pausing
- Footage plays at its normal speed, except between `PAUSE` and `PLAY`.
- A download is under way from the first of the lines that come with its segment, such as a `PLAN` or a list of skips, so a `PAUSE` doesn't stop it after that.
- A request to watch is answered before a `PAUSE` that's sent along with it, which is one that arrives before the server has read the request, or within 100 ms after.
- A paused viewer who has seen everything gets `END` when the match ends. New joining times, plans and skips wait for the next segment.
- A pause's hour counts from when the server reads its first `PAUSE`. If it runs out partway through a download, `ERR stalled` follows the footage, even if a `PLAY` has come since.

### Resuming
- A viewer who reconnects with `WATCH` starts afresh. With `RESUME`, rules 1 to 6 go by their word for what they've watched. So a segment that the drop cut short may be sent again, and a required moment that they left out of their list is missed for good.
- A resumed viewer whose backlog is within the allowance is live even if the next segment can't be played. Its skip then comes after `LIVE`, like any live viewer's.
- Only the last listed segment's SHA-256 is compared, so a new match with the same name and the same footage there counts as the same match, and the fan is told its score.

### Publishing and deleting
- A segment is "checked" when its bytes match the publisher's SHA-256 and its tags make sense. The video itself isn't decoded.
- Any publisher may change any match.
- An upload that has arrived may wait its turn to be saved, behind others for the same match or for memory. That doesn't count against its minute. It never waits for one that is still arriving, and no viewer waits for any.
- If a crash or a failed write interrupts a large upload, what was saved of it takes up disk space until that index is published or the match is deleted.
- Deleting a match sends its viewers `ERR missing`, even between two lines of a long list of skips, or just disconnects those who are partway through a download. If a crash or a failed write interrupts it, the next `DELETE` frees the rest of its space.
- A `DELETE` gets `OK` once the match is gone, even if damage keeps some of its space from being freed, or an earlier match's can't be.

### Connections
- A request has a minute to arrive, footage included. A publisher may be silent for an hour, and a client that is neither publishing nor watching for a minute.
- No fan is cut off to make room for another client, even one who is paused. So without a publishers' port, a publisher who connects to a full server gets `ERR busy`.
- No fan is turned away because matches pile up, even if there's less memory than README.md asks for.
