# Notes

## Open questions
- **Should an event be spared a rush even at the cost of rule 5 or rule 8?** Assumed not, so rule 18 gives
  way in two cases. Both are about a loan, which is of pieces that their own room needs again.
  - Spare pieces are used before any loan, even if they have to be rushed and the loan wouldn't be (5).
  - A loan doesn't go through storage to avoid a rush while an earlier event has yet to fetch pieces from
    that room, or to borrow from another. That event could take them, and the job would come back (8).
- **Should an earlier event take its pieces from elsewhere, to spare a later one a rush?** Assumed not, since
  the one that starts first is served first.

## Rules that must always hold
1. I'm never offered a job in a room while an event is on there.
2. The jobs come from how the rooms were last reported, and never from how they were meant to be left.
3. No furniture appears or vanishes. For each kind, the rooms and storage add up to what the hall owns.
4. If we do the jobs in their windows, each event gets its layout, or the board has said why it won't.
5. We don't put away furniture that's needed again in the same room, if it can stay there.
6. A heavy job needs two different people at least, and isn't shown as covered until they've claimed it.
7. Only the secretary changes the events, the rooms and what the hall owns, and strangers see nothing.
8. A job that I've done as offered isn't asked for again to avoid a rush.
9. Every job that can be done now is somewhere on the board, whatever its `days`.
10. The hall always has a secretary, and nobody can remove one who came after them.
11. A job is never shown with nobody missing unless it has as many different claimants as it needs, each
    with time for it.
12. A claim that's accepted never makes me overbooked.
13. Carrying times never change which jobs there are, or their ids, counts or windows, and never end a
    claim.
14. Ticking a job off leaves the hall and the board just as reporting its rooms' new counts would, except
    for rule 17.
15. A tick that's refused changes nothing.
16. My claim to clear up after one event never passes to a later event's job.
17. A job that I've ticked off in full has no claims left.
18. No event is rushed if storage and unhurried moves could furnish it, unless work on the rush has begun.
    Rules 5 and 8 come first.

## Other rules
- A server has one hall. Anyone may ask to join, and a secretary admits them.
- A layout is exact, so whatever it doesn't list has to leave, unless the secretary says that spare
  pieces of that kind may stay through the event.
- Furniture is put away after its last event, by a job that no event waits for.
- Events are accepted even if they can't all be furnished. The one that starts first is served first,
  and the board says what the other will lack. Events that touch in one room are served together, at the
  first's start. So a lecture that directly follows an all-day fair can take chairs from a morning talk.
- A job is offered for doing only in its window, but the board shows it beforehand, and it may be claimed
  then, even while its room is in use.
- A kind's `seconds_each`, from 0 to 3600, is how long one team takes to carry one piece anywhere. A team
  is two people for a heavy kind, and otherwise one. It starts at 0, and stays as it was if it's left
  out. A null gets 400.
- A job's time runs from its `opens`, or now if that's later, to its `due`. It needs the fewest teams
  that finish within that, carrying whole pieces side by side, or one team if it has no `due`. It can use
  six people at most, and no more teams than pieces. If even they can't finish, it needs them all and
  doesn't fit, and an event that lists it is `at_risk` until it begins. Of events that touch, it puts at
  risk just those that would lack their layout if it alone were left undone.
- A job takes its `seconds` of each claimant's time, or its whole time if it doesn't fit. If someone's
  jobs that lie wholly inside a stretch of time add up to more than it, they're overbooked for each of
  those. They keep the claims, but don't count as cover.
- All of someone's jobs count toward that, however far off, except those that have no `due`, take no time
  or have been missed. Nobody is overbooked for those.
- A new claim gets 409 `taken` if no people are missing, and otherwise 409 `too_busy` if the caller would
  be overbooked for that job. Repeating a claim gets 200. A job that comes to need fewer people keeps all
  its claims.
- A claim lasts while its job's count changes, and ends when the job is done, when the volunteer is
  removed, or when replanning gives it other places or, except as below, another `due` time. Nobody is
  told, so volunteers should look at the board. Someone who does part of a job and leaves should give up
  their claim.
- A job that takes pieces to storage after an event is the same job while its kind, places and `opens`
  are. It keeps its claims when a later event gives it a `due` time, moves that or removes it. Its id
  then changes, and a claim is given up by the new one. A job whose `opens` is null follows no event.
- Those claims end if the job is now due sooner than it was, and less than 24 hours after it can first
  be done, which is its `opens`, or now if that's later.
- If such a job is split, its claims go with the part that opens when it did. If two claimed jobs become
  one, the one whose `due` time is unchanged keeps its claims, and the other's end. If that's because a
  room's last event is canceled, the earlier job keeps its claims.
- A report can finish an open job and leave more to carry the same way. That's a new job, with no claims,
  unless the counts leave it in doubt that the first one's pieces went where it said.
- Claims on a job that takes pieces to storage outlast the event that it follows ending early or late.
  They end if that event is put off and keeps none of its time, or if the job comes to follow a later
  event, even if it followed none. That includes an event that's later because theirs was moved before it.
- A job with no `due` time clears up after its room's last event. Its claims also end if that event is
  canceled, changes room, or is brought forward and keeps none of its time.
- Time passing replaces no job until one is missed. Nor does doing a job just as it was offered, unless it
  takes pieces out of a room, and that kind's jobs fetch from storage, in all, at least as many pieces as
  it has now. Where the rest are best found can then change, so other jobs may be replaced, claimed or
  not. Rarely, that happens though storage never runs out, because pieces go back to it in between.
- When a job is missed, those that depended on it leave the board and `GET /my-jobs`, and take nobody's
  time. Their claims end at the next change to the furniture or the events, unless that change brings
  them back, as a late report does. A new carrying time alone isn't such a change.
- Any volunteer may report any room at any time, with or without a claim. Rooms and kinds that a report
  leaves out stay as they were, and the latest report wins.
- A report that puts more in the rooms than the hall owns is refused whole, with 409. Pieces that came
  from another room need that room in the same report.
- A tick says that from 1 to 10,000 pieces have gone from a job's `from` to its `to`, whatever the job's
  own count. It's the caller's report of that kind in the job's room, or in both if it has two, so every
  rule about reports holds for it. A tick of at least the job's count also ends its claims, open or not.
- A tick that takes more pieces than were last reported in the job's `from` gets 409 `too_many`. So a job
  whose pieces haven't arrived yet can't be ticked until they have.
- Whoever may report may tick any job that could be claimed, open or not. Any other id gets 404, so a job
  that's been missed takes a report.
- Lost, broken or new pieces are recorded by the secretary, who changes the total. Storage makes up the
  difference, so the total can't go below what's out in the rooms.
- Events in one room may touch but not overlap. With no time between them, the room is arranged for the
  first, and also for the second as far as the first's `may_stay` allows.
- A new event can't be over already. An existing one can be changed so that it is, to end it early.
- Jobs are planned without their carrying times, so any gap between events may be given jobs. The plan
  moves spare pieces straight from room to room. That's a rush if the two rooms are free together for
  under 30 minutes, and fetching from storage would leave more time.
- Pieces that would go to storage in a gap of under 30 minutes between events wait for the room's next
  gap of 30 minutes or more, if they may stay until then. Any that another event needs sooner keep the
  short gap, but it first takes the spare pieces that can reach it unhurried.
- An event is spared a rush if storage and unhurried moves can give it all that it needs of that kind, from
  what the events before it have left. If they can't, the spare pieces that would be rushed come first.
- To spare it, pieces go through storage, even if they could have stayed through an event. That takes 30
  minutes to put them away, and after that 30 to set them out, or the whole of a shorter gap. If the two
  jobs would overlap, the second opens when the first is due. If that leaves the second too little time,
  the first is due a little before its room's next event, until storage has enough. If new counts move that
  `due` time, its claims end.
- A rush is kept once work on it has begun, even if storage could now do instead. It has begun when a
  report changes that kind's count in the event's room while it's the next there, or in a room whose
  reported pieces could be rushed to it.
- A room or a kind can be removed only when it's empty or all in storage, and no unfinished event names
  it. A room's past events go with it.
- No password can be changed. A volunteer who forgets theirs is removed, and joins again. A secretary
  who does hands over to a new name. Admitting a secretary as a volunteer gets 403.
- Names of rooms and kinds have 1 to 40 lower-case letters, digits and hyphens, and no room can be called
  `storage`. A title has up to 200 characters.
- The quotas are 20 rooms, 50 kinds, 10,000 pieces of a kind, 1,000 unfinished events, and 500 claims
  for each volunteer.
