# Notes

## Open questions about the spec
- **What if a new goal needs footage that the viewer has already skipped?** Going back breaks match order, and playing on breaks the lead-up rule. Both rules are kept, so the goal isn't played, its score isn't sent, and the viewer is told that they missed it. No plan can rule this out, since reaching live means skipping something recent. A publisher can: mark the foul as required, or have each segment need it until the penalty is taken.
- **Which moments are required?** The spec doesn't say. Here they are segments of importance 9, segments that change the score, and the newest segment, since nobody can join live without its lead-up. So a viewer may join late to see a passage of play to its end, and in a match where every segment needs the one before, a late viewer never joins.
- **What does "checked" mean?** Here a segment's bytes have to match the publisher's SHA-256, and its tags have to make sense. The video itself isn't decoded.

## Rules that must always hold
1. I see segments in match order, and none twice.
2. I never see a segment without having seen its lead-up.
3. I never get a score before I've had time to watch the footage that it belongs to.
4. No required moment is skipped to save time, and nor is its lead-up.
5. I'm live by the time that I asked for, or else I'm told the later time. Only required moments or my own connection can make me late.
6. When I reach live, I'm told exactly what I skipped.
7. The footage that I get is what the publisher sent, and a segment that was confirmed is never changed or lost in a crash.
