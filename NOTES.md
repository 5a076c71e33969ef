# Notes

## Rules that must always hold
1. I'm never offered a job in a room while an event is on there.
2. The jobs come from how the rooms were last reported, and never from how they were meant to be left.
3. No furniture appears or vanishes. For each kind, the rooms and storage add up to what the hall owns.
4. If we do the jobs in their windows, each event gets its layout, or the board has said why it won't.
5. We don't put away furniture that's needed again in the same room, if it can stay there.
6. A job is never shown with nobody missing unless it has as many different claimants as it needs, each
   with time for it. A heavy job needs two at least.
7. Only the secretary changes the events, the rooms and what the hall owns, and strangers see nothing.
8. No event is rushed if storage and unhurried moves could furnish it, unless work on the rush has begun.
   But rule 5 comes first, and a job that I've done as offered is never asked for again to avoid a rush.
9. Every job that can be done now is somewhere on the board, whatever its `days`.
10. The hall always has a secretary, and nobody can remove one who came after them.
11. A claim that's accepted never makes me overbooked.
12. Carrying times never change which jobs there are, or their ids, counts or windows, and never end a
    claim.
13. Ticking a job off leaves the hall and the board just as reporting its rooms' new counts would, except
    that a job that's ticked off in full has no claims left. A tick that's refused changes nothing.
14. My claim on a job that takes pieces to storage after one event never passes to a later event's job.

## Other rules
- **Bookings.** Events in one room may touch but not overlap. A new event can't be over already, but an
  existing one can be changed so that it is, to end it early.
- **Who is served first.** Events are accepted even if they can't all be furnished, and the one that starts
  first is served first. Events that touch in one room are one *session*, which is served at its start.
  The room is arranged for the first, and also for the next as far as the first's `may_stay` allows.
- **Putting away.** Furniture is put away after its last event, by a job that no event waits for. A gap
  between events is *short* if it's under 30 minutes, and any gap may be given jobs. Pieces that would go
  to storage in a short gap wait for the room's next long one, if they may stay until then. Any that
  another event needs sooner keep the short gap, but that event first takes the spare pieces that can
  reach it without one.
- **Rushes.** Spare pieces go straight from room to room. That's a *rush* if the two rooms are free together
  for under 30 minutes, and fetching from storage would leave more time. Any other move is *unhurried*.
  - An event is spared a rush if storage and unhurried moves can give it all that it needs of that kind,
    from what the events before it have left. If they can't, the spare pieces that would be rushed come
    first. No earlier event takes its pieces from elsewhere to spare it.
  - To spare it, pieces take a *detour* through storage, even if they could have stayed through an event.
    That takes 30 minutes to put them away, and after that 30 to set them out, or the whole of a short gap.
    If the two jobs would overlap, the second opens when the first is due. If that leaves the second too
    little time, the first is due a little before its room's next event, until storage has enough.
  - A *loan* is of pieces that their own room needs again. Spare pieces are used before any loan, even if
    they have to be rushed and the loan wouldn't be (rule 5). A loan takes no detour while an earlier event
    has yet to fetch pieces from that room, or to borrow from another, since that event could take them and
    the job would come back (rule 8).
  - A rush is kept once work on it has begun, even if storage could now do instead. It has begun when a
    report changes that kind's count in the event's room while it's the next there, or in a room whose
    reported pieces could be rushed to it.
- **When jobs are replaced.** Time passing replaces no job until one is missed. Those that depended on that
  one then leave the board and `GET /my-jobs`.
- **Carrying times.** A kind's `seconds_each` is from 0 to 3600, and is the same between any two places. It
  starts at 0, and stays as it was if it's left out. A null gets 400.
- **Teams.** Teams carry whole pieces side by side, so a job uses no more teams than it has pieces. One that
  has no `due` needs one team. One that doesn't fit needs all that it can use, and puts its event at risk
  until that begins. A job that comes to need fewer people keeps all its claims.
- **A claimant's time.** A job takes its `seconds` of each claimant's time, or its whole time if it doesn't
  fit. All of someone's jobs count, however far off, except those that have no `due`, take no time or have
  left the board because one was missed. Nobody is overbooked for those.
- **Making a claim.** A job may be claimed before it opens, even while its room is in use. Repeating a claim
  gets 200.
- **When a claim ends.** It lasts while its job's count changes, and ends in these cases.
  - *The volunteer is removed,* or gives it up.
  - *The job is done.* That takes a tick of its whole count, or a report that finishes it while it's open
    and leaves no doubt that the pieces went where it said. Any more to carry the same way is a new job.
  - *The job is gone,* because replanning gives it other places or another `due` time. If it has left the
    board because a job was missed, the claim ends at the next change to the furniture or the events,
    unless that change brings it back, as a late report does.
  - *A job to storage is redated at short notice.* A job that takes pieces to storage after an event isn't
    gone when a change to the events gives it a `due` time, moves that or removes it, so long as its kind,
    places and `opens` are the same. Its claims move to its new id, and are given up by that. But they end
    if it's now due sooner than it was, and less than 24 hours after its `opens`, or after now if that's
    later. If it's split, they go with the part that opens when it did. If two claimed jobs become one,
    the one whose `due` time is unchanged keeps its claims, or the earlier one if the room's last event was
    canceled, and the other's end. A job whose `opens` is null follows no event, so its claims never move.
  - *A job to storage follows another event.* Its claims outlast its event ending early or late. They end
    if that event is put off and keeps none of its time, or if the job comes to follow a later event, even
    if it followed none, or theirs was moved before that one. If the job has no `due` time, they also end
    if its event is canceled, changes room, or is brought forward and keeps none of its time.
- **Reports.** Any volunteer may report any room at any time, with or without a claim. Rooms and kinds that
  a report leaves out stay as they were, and the latest report wins. One that puts more in the rooms than
  the hall owns is refused whole, with 409, so pieces that came from another room need that room in the
  same report.
- **Totals.** Lost, broken or new pieces are recorded by the secretary, who changes the total. Storage makes
  up the difference, so the total can't go below what's out in the rooms.
- **Removing a room or a kind.** It has to be empty or all in storage, and no unfinished event may name it.
  A room's past events go with it.
- **Admitting.** Admitting a secretary as a volunteer gets 403.
