# Notes

## Open questions
SPEC.md is a short brief. These are the guesses that its owner should check.
- **May a job be claimed ahead of time, while its room is in use?** Assumed yes. Every job has a window
  that overlaps no event in either of its rooms. It's offered for doing only in that window, but the
  board shows it beforehand, so that a second person can be found in time.
- **When can furniture stay out?** Assumed that a layout is exact, so whatever it doesn't list has to
  leave, unless the secretary says that spare pieces of that kind may stay through the event.
- **Is furniture put away after its last event?** Assumed yes, by a job that no event waits for.
- **What if the events can't all be furnished?** Assumed that they're still accepted. The one that
  starts first is served first, and the board says what the other will lack.
- **Who is a volunteer?** Assumed that a server has one hall, that anyone may ask to join, and that
  the secretary admits them.

## Rules that must always hold
1. I'm never offered a job in a room while an event is on there.
2. The jobs come from how the rooms were last reported, and never from how they were meant to be left.
3. No furniture appears or vanishes. For each kind, the rooms and storage add up to what the hall owns.
4. If we do the jobs in their windows, each event gets its layout, or the board has said why it won't.
5. We don't put away furniture that's needed again in the same room, if it can stay there.
6. A heavy job isn't shown as covered until two different people have claimed it.
7. Only the secretary changes the events, the rooms and what the hall owns, and strangers see nothing.
