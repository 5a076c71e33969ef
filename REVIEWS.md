# Reviews

## 2027-01-08, at 3935de9

One bug was found. Everything below was seen on the built server. Times are tomorrow's.

### Bug: a job that's ticked off before it opens can stay covered by those who did it

**Input.** Storage has 12 heavy mats. Main has a meeting from 10:00 to 11:00 with no furniture, and a gym
from 19:00 to 21:00 with 12 mats. Ann and Bob claim the job that takes the mats from storage to main,
which opens at 11:00. They get ahead, and Ann ticks all 12 today. The board asks for the mats to be put
away for the meeting, and Sue ticks that off.

**Right answer.** The mats have to be set out again, by a job with no claims and two people missing.
NOTES.md says that a claim ends when its job is done, and that if a report finishes a job and leaves more
to carry the same way, "that's a new job, with no claims". The counts leave no doubt here, and any job may
be ticked, open or not.

**What it did.** The tick gets 204, but from then on the job shows `claimed_by: ["ann","bob"]` and
`people_missing: 0`, even after a restart. It isn't in `lacking_a_second_person`, and Sue's claim on it
gets 409. So a heavy job looks covered by two people who have said that they've done it. A report of 12
mats in main does the same as the tick.

It also happens when the pieces can stay where they were carried. In case 2 below, a tick on the one-chair
job ends Ann's claim. But if the stage has an event under way, through which chairs may stay, the job
isn't open yet, and her claim passes to the job for the next chair.

### For the owner to decide

README.md or NOTES.md allows each of these, but they could hurt a user.

1. **Partners who are never free together count as cover.** Every piece takes 600 seconds. Ann has 6
   chairs to carry from 10:00 to 11:00, and Bob has 6 from 11:00 to 12:00. Both claim 6 heavy mats, from
   10:00 to 12:00. The mats show nobody missing, and can't be done.
2. **A finished job can come back one piece at a time.** Main has 80 chairs and storage 20. The annex needs
   40 from 18:00, the stage 21 from 19:00, and main 40 from 20:00, all until 22:00. One job takes 1 chair
   from main to the stage. Tick it, and it's back. Someone who keeps to that job is sent 21 times.
3. **An event can be `at_risk` with eight hours to spare.** Main has 60 chairs (20 seconds each) until
   10:00, a meeting from 10:03 to 11:00 through which they may stay, and an event with no furniture at
   19:00. The chairs have to be put away from 10:00 to 10:03, so the job asks for six people and doesn't
   fit. The time after the meeting isn't offered.
4. **A morning talk goes short for an evening lecture.** There are 80 chairs. Main has a fair from 09:00 to
   19:00, through which chairs may stay, and then at once a lecture with 60. A talk in the annex at 10:00
   needs 60 too, and gets 20. It's shown as `at_risk`.
5. **A tick just after the event starts gets 404.** Until someone reports the room, the board has no job to
   put those chairs away, and that job is gone from its claimant's `GET /my-jobs`. A late report brought
   back both.
6. **Partners who both tick can finish a job that's half done.** Ann and Bob carry 30 of 60 chairs
   together, and each ticks 30. The lecture is `ready`.

### What else was tried, with nothing wrong

- Over 3,000 random halls of one to five rooms, worked through by whole and partial ticks, with time passed
  by moving the events. No job was open during an event, every open job could be ticked, each event got its
  layout unless the board had said otherwise, and jobs were replaced only where they'd empty storage.
- About 100,000 random bookings, moves, cancellations, reports, ticks, claims and new totals by four
  people. None got a 5xx.
- Years 0 and 9999 with offsets, a leap second, odd titles, ids and names, repeated JSON keys, counts out of
  range, and a stranger who asks for a role on joining.
- Sixteen ticks on one job, eight at a time, and one `idempotency-key` eight times at once and after a
  restart.
- 1,000 events with 50 kinds, in four patterns chosen to slow the planner. The slowest write took 0.3 s,
  and the slowest board 2.3 s.
