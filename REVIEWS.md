# Reviews

## 2027-01-08, at 3935de9

One bug was found. Everything below was seen on the built server. Times are tomorrow's.

### Bug: a job that's ticked off before it opens can stay covered by those who did it

**Input.** Storage has 12 heavy mats. Main has a meeting from 10:00 to 11:00 with no furniture, and a gym
from 19:00 to 21:00 with 12 mats. Ann and Bob claim the job that takes the mats from storage to main,
which opens at 11:00. They get ahead, and Ann ticks all 12 today. The board asks for the mats to be put
away for the meeting, and Sue ticks that off.

**Right answer.** The mats have to be set out again, by a job with no claims and two people missing.
NOTES.md says that a claim ends when its job is done, and that if a report finishes a job and leaves more
to carry the same way, "that's a new job, with no claims". The counts leave no doubt here, and any job may
be ticked, open or not.

**What it did.** The tick gets 204, but from then on the job shows `claimed_by: ["ann","bob"]` and
`people_missing: 0`, even after a restart. It isn't in `lacking_a_second_person`, and Sue's claim on it
gets 409. So a heavy job looks covered by two people who have said that they've done it. A report of 12
mats in main does the same as the tick.

It also happens when the pieces can stay where they were carried. In case 2 below, a tick on the one-chair
job ends Ann's claim. But if the stage has an event under way, through which chairs may stay, the job
isn't open yet, and her claim passes to the job for the next chair.

### For the owner to decide

README.md or NOTES.md allows each of these, but they could hurt a user.

1. **Partners who are never free together count as cover.** Every piece takes 600 seconds. Ann has 6
   chairs to carry from 10:00 to 11:00, and Bob has 6 from 11:00 to 12:00. Both claim 6 heavy mats, from
   10:00 to 12:00. The mats show nobody missing, and can't be done.
2. **A finished job can come back one piece at a time.** Main has 80 chairs and storage 20. The annex needs
   40 from 18:00, the stage 21 from 19:00, and main 40 from 20:00, all until 22:00. One job takes 1 chair
   from main to the stage. Tick it, and it's back. Someone who keeps to that job is sent 21 times.
3. **An event can be `at_risk` with eight hours to spare.** Main has 60 chairs (20 seconds each) until
   10:00, a meeting from 10:03 to 11:00 through which they may stay, and an event with no furniture at
   19:00. The chairs have to be put away from 10:00 to 10:03, so the job asks for six people and doesn't
   fit. The time after the meeting isn't offered.
4. **A morning talk goes short for an evening lecture.** There are 80 chairs. Main has a fair from 09:00 to
   19:00, through which chairs may stay, and then at once a lecture with 60. A talk in the annex at 10:00
   needs 60 too, and gets 20. It's shown as `at_risk`.
5. **A tick just after the event starts gets 404.** Until someone reports the room, the board has no job to
   put those chairs away, and that job is gone from its claimant's `GET /my-jobs`. A late report brought
   back both.
6. **Partners who both tick can finish a job that's half done.** Ann and Bob carry 30 of 60 chairs
   together, and each ticks 30. The lecture is `ready`.

### What else was tried, with nothing wrong

- Over 3,000 random halls of one to five rooms, worked through by whole and partial ticks, with time passed
  by moving the events. No job was open during an event, every open job could be ticked, each event got its
  layout unless the board had said otherwise, and jobs were replaced only where they'd empty storage.
- About 100,000 random bookings, moves, cancellations, reports, ticks, claims and new totals by four
  people. None got a 5xx.
- Years 0 and 9999 with offsets, a leap second, odd titles, ids and names, repeated JSON keys, counts out of
  range, and a stranger who asks for a role on joining.
- Sixteen ticks on one job, eight at a time, and one `idempotency-key` eight times at once and after a
  restart.
- 1,000 events with 50 kinds, in four patterns chosen to slow the planner. The slowest write took 0.3 s,
  and the slowest board 2.3 s.

## 2027-01-08, at 1cf4da3

A second look at the same code found three more bugs, given worst first. Everything below was seen on the
built server. Times are tomorrow's unless a day is given, and an event needs nothing and lets nothing stay
unless it says so.

### Bug: claims to clear up after one event pass to an event weeks later

**Input.** Storage has 12 heavy mats. Main has a gym (12 mats) from 10:00 to 11:00. Ann and Bob claim the
job that puts the mats away afterward, which has no `due`. Sue books a talk in main at 19:00, 20 days
later, and the claims rightly last. She then books a second gym (12 mats) from 17:00 to 18:00 on the talk's
day, so the mats now stay out until then.

**Right answer.** The job that puts the mats away after the second gym has no claims, and two people
missing. NOTES.md says that such a job "is the same job while its kind, places and `opens` are", and that
the claims on a job with no `due` "never pass to a later event's job". It's also what the program does if
the same two events are booked in the other order.

**What it did.** That job, from 18:00 to 19:00 in 20 days, shows `claimed_by: ["ann","bob"]` and
`people_missing: 0`, even after a restart. It isn't in `lacking_a_second_person`, and Sue's claim on it
gets 409 `taken`. So a heavy job looks covered by two people who offered to come tomorrow morning. They
stay on it if the talk is then canceled. They also stay on the job if, instead of booking a second gym,
Sue puts the first off by ten days.

### Bug: letting chairs stay through one event forces a rush on another

**Input.** The hall owns 80 chairs (20 seconds each), and 60 are reported in main. Main has a fair from
10:00 to 18:58, through which chairs may stay. The annex has a class from 09:00 to 17:00, and a concert
(60 chairs) from 19:00 to 21:00.

**Right answer.** The chairs go from main to storage by 10:00, and from storage to the annex between 17:00
and 19:00. Each job takes one person, and the concert is `jobs_remain`. NOTES.md says that an event "is
spared a rush if storage and unhurried moves can give it all that it needs". The program gives just this
plan if the fair has no `may_stay`.

**What it did.** The concert's only job is 60 chairs from main to the annex, from 18:58 to 19:00. It asks
for six people and doesn't fit, and the concert is `at_risk`. Nothing is offered before 18:58, so
volunteers who follow the board can't furnish it.

### Bug: a job that's done as offered can end others' claims, though storage never runs out

**Input.** The hall owns 100 chairs: 40 in the annex, 20 on the stage and 40 in storage.
- The stage has an event from 09:00 to 12:00, and one with 50 chairs from 13:00 to 14:00.
- The annex has one from 11:00 to 16:00, through which chairs may stay.
- Main has one from 09:00 to 17:00, and one with 40 chairs from 18:00 to 20:00.

Ann claims two jobs: 10 chairs from the annex to storage, and 10 from the stage to main. Bob ticks 20 on
the job that takes 20 from the stage to storage.

**Right answer.** Ann's jobs stay. NOTES.md says that doing a job as offered replaces no other, "except for
a kind whose jobs would empty storage". Whenever these jobs are done in their windows, storage keeps at
least 20 chairs.

**What it did.** Both of her jobs are gone, and her `GET /my-jobs` is empty. Unclaimed jobs carry those
chairs instead, and every event is still furnished. This is rare: it came up once in 11,000 random halls.
The owner may prefer to widen the exception, to any kind whose jobs fetch, in all, as many pieces as storage
has now. That's the one in src/rehearsal.tests, but most diaries with a weekly event would meet it.

### For the owner to decide

README.md or NOTES.md allows each of these, but they could hurt a user.

1. **The event that will lack its chairs isn't the one that's `at_risk`.** Main has an event until 09:59, a
   meeting from 10:00 to 11:00 through which chairs may stay, and then at once a lecture with 60 (20 seconds
   each). The job doesn't fit. The meeting, which needs no chairs, is `at_risk`, and the lecture is only
   `waiting`.
2. **A booking in another room, 200 days off, takes people off tomorrow's job.** Ann and Bob claim putting
   the mats away after the gym. Sue books yoga (12 mats) in the annex. The job now goes to the annex, and
   both claims end.
3. **Someone else's report ends the claims that wait for a late one.** Ann and Bob claim putting the mats
   away after a gym, which starts before anyone has reported them set out. Sue reports chairs in the annex,
   and then Ann reports the mats. The job is back, with no claims.
4. **Deleting a finished event brings back the claims on a missed job.** Ann and Bob miss putting the mats
   away before a lecture, and the job that follows it has no claims. Sue deletes the lecture once it's over.
   The job, now due a week later, is covered by both.
5. **One restart in the wrong order uses up a volunteer's name.** Restart with `SECRETARY_NAME=ann` while
   Ann is a volunteer, and she can never be secretary under that name, even once she's removed. Only the log
   says so.

### What else was tried, with nothing wrong

- Handovers with 230 people waiting, refused passwords, a volunteer's name in another case, and a removed
  secretary's name. Also paging through people while one is removed.
- Data written by the builds at 45be8ea and 91b5b36, each with two secretaries. All was kept but the older
  one's claims on jobs with no `due`, as 151ae9d says.
- 25 kills while six callers ticked, with each lost reply retried by its `idempotency-key`. All 1,784 ticks
  counted just once. Real power cuts weren't tried.
- Each data file cut short, emptied, removed or with a bit flipped. The server had all its data or refused
  to start. Also data behind a link, a second server on the same data, and a file that couldn't grow, which
  gave 507 and lost nothing.
- Events that began and ended on the real clock, 20,000 finished events and the removal of their room, and
  1,000 events with 50 kinds in one room. The slowest board took 1.2 s.
