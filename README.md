# Village Hall Changeovers

This is a chore board for one village hall. Between the toddlers' gym and the evening lecture, somebody has
to put the mats away and set out sixty chairs. The hall's secretary enters the furniture that each event
needs, and the service works out what has to be carried, and when. Volunteers claim those jobs, and then
tick them off or report how they really left the rooms. It's an HTTP service that speaks JSON and stores its
own data.

## Run it

    stet build
    SECRETARY_NAME=sue SECRETARY_PASSWORD='a long password' tmp/main

It listens on 127.0.0.1:8080 and saves in data/. `HOST`, `PORT` and `DATA` change those. The two settings
above make the secretary's account, and are needed only once.

In another terminal, log in, describe the hall, and book a lecture. Then report that the gym left its mats
out, and ask what there is to do.

```sh
call() { curl -s -X "$1" "127.0.0.1:8080$2" -H "Authorization: Bearer $TOKEN" ${3:+--json "$3"}; }
TOKEN=$(curl -s 127.0.0.1:8080/login --json '{"name":"sue","password":"a long password"}' |
  sed 's/.*"token":"\([^"]*\)".*/\1/')

call PUT /rooms/main
call PUT /furniture/chairs '{"total":80,"heavy":false,"seconds_each":20}'
call PUT /furniture/mats '{"total":12,"heavy":true}'
call POST /events '{"title":"Lecture","room":"main","layout":{"chairs":60},
  "starts":"2035-03-01T19:00:00Z","ends":"2035-03-01T21:00:00Z"}'
call POST /reports '{"rooms":{"main":{"mats":12}}}'
call GET /jobs
```

The booking returns the event with its new `id`. The last call returns two jobs, shown here with line breaks.

```json
{"jobs":[
  {"id":"mats.main.storage.by2056388400000000","kind":"mats","count":12,"from":"main","to":"storage",
   "opens":null,"due":"2035-03-01T19:00:00.000Z","open_now":true,"heavy":true,"people_needed":2,
   "seconds":0,"fits":true,"claimed_by":[],"overbooked":[],"people_missing":2},
  {"id":"chairs.storage.main.by2056388400000000","kind":"chairs","count":60,"from":"storage","to":"main",
   "opens":null,"due":"2035-03-01T19:00:00.000Z","open_now":true,"heavy":false,"people_needed":1,
   "seconds":1200,"fits":true,"claimed_by":[],"overbooked":[],"people_missing":1}]}
```

A **job** is to carry `count` pieces of one `kind` `from` one place `to` another, at any time between `opens`
and `due`. A place is a room, or `storage`. Either time is null if there's no such limit. Jobs are worked out
afresh from the last reports, and those that are open together can be done in any order.

Now claim the mats, tick off both jobs, and look at the board before and after.

```sh
call PUT /jobs/mats.main.storage.by2056388400000000/claim   # "claimed_by":["sue"], "people_missing":1
call GET '/board?days=5000'                                 # the lecture has "status":"jobs_remain"
call POST /jobs/mats.main.storage.by2056388400000000/done '{"count":12}'
call POST /jobs/chairs.storage.main.by2056388400000000/done '{"count":60}'
call GET '/board?days=5000'                                 # the lecture has "status":"ready"
```

The board lists each coming event with the jobs that remain before it, and gives it a **status**.

| Status | What it means |
|-|-|
| `ready` | The event has no jobs, and its room suits it now. An earlier event may yet change the room. |
| `waiting` | It has no jobs of its own, and its room will suit it once an earlier event's jobs are done. |
| `jobs_remain` | It will have its layout if its jobs are done. |
| `at_risk` | It won't have its layout even then, or it needs a job that can't be finished in time. |
| `under_way` | It has begun. |

## Routes

| Who | Route | What it does |
|-|-|-|
| Anyone | `POST /join`, `POST /login` | They take a `name` and a `password`, and return a bearer `token`. `POST /logout` ends it. |
| Secretary | `GET /people` | It lists who has joined. Pass a page's `next` as `?from=`. |
| | `POST /people/:id/admit`, `DELETE /people/:id` | They make someone a volunteer, or remove them or an earlier secretary. |
| | `PUT`, `DELETE /rooms/:name` | They add or remove a room. |
| | `PUT`, `DELETE /furniture/:kind` | They set a kind's `total`, whether it's `heavy` and optionally its `seconds_each`, or remove it. |
| | `POST /events`, `PUT`, `DELETE /events/:id` | They add, replace or cancel an event. |
| Volunteers and secretary | `GET /hall`, `GET /events` | They show where everything was last reported, and the unfinished events. |
| | `GET /jobs` | It lists the jobs that can be done now, most urgent first. |
| | `GET /my-jobs` | It lists the jobs that the caller has claimed, however far off, in the same form and order. |
| | `GET /board?days=14` | It shows each event's `status`, `jobs` and `problems`, and then three more lists of jobs. |
| | `PUT`, `DELETE /jobs/:id/claim` | They claim a job from any list, or give it up. |
| | `POST /jobs/:id/done` | It ticks a job off, given the `count` of pieces that went from its `from` to its `to`. |
| | `POST /reports` | It takes the counts that are now in some rooms. Storage makes up the difference. |

## The fine points

NOTES.md has the rules that must always hold, and says how jobs are chosen and when a claim ends.

- **An event** has one room. Its `layout` is exact, so anything else has to leave, unless the event names
  that kind in `may_stay`, as in `"may_stay":["chairs"]`. Spare chairs that a later event needs then stay out
  through it.
- **A job** is finished only by a report or a tick. Its `id` changes with its `due` time, even when it keeps
  its claims. The board lists a job before the event that it furnishes, and before the one whose room it
  clears. For events that touch, it lists them all before the first.
- **A tick** is the caller's report on the job's room, or on both if it has two, and gets 204. It needs no
  claim, the job needn't be open, and its `count`, from 1 to 10,000, may be less or more than the job's. One
  of at least the job's `count` ends that job's claims, which is all that sets it apart from a report. It
  gets 409 `too_many` if the last reports leave fewer than that in the job's `from`, and 404 if no job now
  has that id. Report the rooms then, if their counts are wrong.
- **What a job needs** comes from its kind's `seconds_each`, the time that one team takes to carry one piece.
  A team is two people for a heavy kind, and otherwise one. `people_needed` is the people in the fewest teams
  that finish between `opens`, or now if that's later, and `due`. It's six at most. They take `seconds`, and
  `fits` says whether that's in time.
- **A claimant is `overbooked`** for a job if their jobs add up to more than some stretch of time that has
  this one inside. They keep their claims, but `people_missing` doesn't count them as cover. A new claim gets
  409 `taken` if nobody is missing, or else 409 `too_busy` if the caller would be overbooked for the job.
- **The board's other lists** have jobs that are open now or open within `days`. No event waits for those in
  `putting_away`, and only events beyond `days` wait for those in `for_later_events`.
  `lacking_a_second_person` repeats the board's heavy jobs that have people missing.
- **A problem** gives a kind, the number `needed` and `expected`, and a `reason`. Either `not_enough` pieces
  can be had, or there's `no_time` to change the room. An event is `at_risk` if it has a problem, or lists a
  job that doesn't fit. But for events that touch, such a job puts at risk just those that would lack their
  layout if it alone were left undone, whichever lists it.

## Hand over to a new secretary

1. Restart the server with the new secretary's `SECRETARY_NAME` and `SECRETARY_PASSWORD`. If a volunteer is
   to take over under their own name, remove them before the restart.
2. The new secretary logs in, and finds the old one's `id` in `GET /people`.
3. They call `DELETE /people/:id`. That logs the old one out and ends their claims, and leaves the events,
   rooms and counts. Until then, both are secretaries.

A secretary can remove only those who were made before them. Those who were made before the service kept
that order count as equals, whom only a newer one can remove.

## Limits

### In the plans
- **Setting out always uses the last gap before its event,** however short, even if the pieces could have
  stayed through an earlier event. Only putting away looks for a longer gap. If they may stay, carry them
  before that event and tick the job off early, or have the secretary add them to its layout.
- **Events that touch can take pieces from an earlier event elsewhere.** They're furnished together, when the
  first starts. So a lecture that directly follows an all-day fair can leave a morning talk without enough
  chairs. The secretary can avoid that by leaving a gap between the two.
- **An event can still be rushed,** with under 30 minutes to bring its pieces from another room, if sparing
  it would take pieces that another event is to have. That's either an earlier event, which is served first,
  or a room that needs them again. The secretary can lengthen the gap. Or volunteers can bring the pieces
  from elsewhere, and report the rooms.
- **A job that's done as offered can replace others,** whose claims then end. It has to take pieces out of a
  room, and that kind's jobs have to fetch from storage, in all, at least as many pieces as it has now. A
  weekly event can add up to that, so it can happen, rarely, though storage never runs out. Look at
  `GET /my-jobs` before you set off, and claim the new job if yours has gone.
- **A finished job can come back,** on the same conditions, though never to avoid a rush. Pieces that have
  been carried count where they now are, and may be given to another event than was planned. That's nearly
  always when a room has to lend pieces that it needs again: those that it sent to storage for a later event
  go to an earlier one, and it's asked for more. Storage is used before a loan however long or short the
  loan's window is, so this can happen several times over, until the earlier event has all that it needs. So
  do the earlier event's jobs first if you can, and look at the board after each tick.

### In the claims
- **Nobody is told when a claim ends or a job changes.** Look at `GET /my-jobs` before you set off. If you do
  part of a job and leave, give up your claim, or the rest will look covered.
- **Partners may not be free at the same moment.** Each person's time is checked by itself. So a heavy job can
  be shown as covered by two people who each have time for it, but never together. Agree on a time with the
  others in `claimed_by`.
- **A far booking in another room can end claims.** If yoga is booked in the annex for three weeks from now,
  tomorrow's mats go there and not to storage, and that's a new job. Claim it again. A secretary who makes
  such a booking can look for it in `lacking_a_second_person`, if it's heavy.
- **A job between two rooms keeps its claims when it comes to open later,** even by weeks, so long as it's due
  at the same time. Check its `opens` in `GET /my-jobs`, and give up the claim if you can't come then.
- **Another room's report ends the claims that wait for a late one.** If an event starts before anyone has
  reported its pieces set out, the job to put them away leaves the board. A late report brings it back with
  its claims, but only if no other report, tick, booking or new total came first. Tick jobs off before their
  event starts, or else claim the job again.
- **Deleting a finished event can bring back the claims on a missed job.** The job that took its place is
  then shown as covered by those who missed it. Finished events needn't be deleted, so leave them. If it has
  happened, those volunteers should give up their claims.

### In reports and ticks
- **A report doesn't finish a job that isn't open yet.** It can't say which job it was for, and may only tell
  how an earlier event left the room. So if that job is still needed, it keeps its claims. Tick off a job
  that you do early.
- **A job can't be ticked once it's due,** even if it was done in time. Report the room instead.
- **Each tick counts, even if it's for the same pieces.** Partners who carry them together should send one
  between them. A client that may send a tick again, as after a lost reply, should give it an
  `idempotency-key` header, since a repeat with the same key isn't counted.

### In accounts and sizes
- **No password can be changed.** A volunteer who forgets theirs has to be removed, and join again. A
  secretary who does has to hand over to a new name.
- **Each `SECRETARY_NAME` is tried only once.** If a volunteer has that name, no secretary is made, then or
  after they're removed, and only the log says so. Use another name.
- **Names and titles are short.** A room or a kind is named by 1 to 40 lower-case letters, digits and hyphens,
  and no room can be called `storage`. A title has up to 200 characters, and can't be blank. Anything else
  gets 400, so choose another.
- **A hall can have 20 rooms, 50 kinds, 10,000 pieces of a kind and 1,000 unfinished events, and a volunteer
  500 claims.** More are refused. Remove what's no longer used, give up far-off claims, or book far-off events
  later. A second hall needs a server of its own.
- **The board is slow at those quotas.** It has taken from 1.4 to 4.9 seconds, and a request that computes for
  over 5 is stopped with an error. Ask for fewer `days`, or use `GET /jobs`.

## What's proved, and what's tested

The numbers are those of the rules in NOTES.md. `stet prove` runs the proofs, and `stet test --scripts` runs
the tests.

### Proved for every input
- **No job is shown during an event (1).** No job that's shown overlaps an unfinished event in either of its
  rooms, or is `open_now` while one is on. That covers the board, `GET /jobs`, `GET /my-jobs` and the reply to
  a claim. Every job in `GET /jobs` is `open_now`.
- **The counts are exact (3).** For each kind, the stored counts in the rooms and in storage add up to the
  total, and none is negative. Starting from a new hall, no route leaves pieces in a room that doesn't exist.
- **A report is recorded whole or not at all (2, 3).** It's recorded just when it names at least one room,
  gives a count for each, has only the hall's rooms and kinds, and storage can make up the difference for
  every kind. It then sets the counts that it gives, and changes no other room's count, total or carrying
  time. Otherwise it changes nothing.
- **A tick moves just its pieces (3, 13).** It's refused if the job's `from` has too few pieces, and otherwise
  the counts that it works out make a valid report. An accepted tick moves its `count` from there to the job's
  `to`, changes no other count or total, and becomes the last report of just the job's rooms. A refused tick
  changes nothing. A tick of the whole job removes all of that job's claims. What the replanning after a tick
  does to claims is only tested.
- **A heavy job needs two people at least (6).** It has people missing unless two different people have
  claimed it. Two are enough if its kind takes no time. `lacking_a_second_person` has every heavy job on the
  board that has people missing, and no other.
- **A job gets the fewest teams that finish in time.** Given a count, a kind and the time that there is, the
  people, `seconds` and `fits` are worked out as this page and NOTES.md say. That each job shows the answer for
  its own is only tested.
- **Cover is counted rightly (6).** A job's `people_missing` is its `people_needed` less its claimants, and
  never below 0. Each person counts once, and not at all if they were found to be overbooked.
- **One person's time is added up rightly (6, 11).** Given their jobs and the time that each takes, they're
  found to be overbooked for just those inside a stretch of time that has more work than fits. Taking on a job
  for which they have time overbooks them for no other. Gathering each person's jobs and times, and using the
  answer for cover and for new claims, are only tested.
- **A new claim needs a place and the time (11).** It's accepted just when the job has people missing and the
  caller isn't found to be overbooked for it, though the quota may still refuse it. Nobody can claim for
  someone else, or join a full team on a job whose kind takes no time. The exception to both is that claims
  may be moved together from one job to another, as when its id changes.

### What those proofs leave out
- **They don't cover the routes' own steps.** Reading a request, finding its job by the id, passing on its
  count and its caller, and writing the reply are only tested. So is all that `GET /hall` shows.
- **They don't say which jobs and claims there are.** They would also hold of a board with jobs missing, or
  with claims that should have ended. That the jobs are the right ones after a report or a tick, and that
  claims end or move when they should, is only tested.
- **They trust the store.** They take its word for its tables and indexes, rely on the checks below for an
  event's room and times, and say nothing of a call that panics.

### Checked on every change
A change is refused unless its caller's role may make it (7), each room has one event at a time, each event
has only the hall's rooms and kinds and times that can be planned, and the quotas are kept. Someone else's
claim may move only when the events change, to a job with the same kind and places, and has to leave its old
job.

### Only tested
- **Plans are tested on generated halls of three rooms.** The jobs can be done at any time in their windows,
  and each event gets its layout unless there's a good reason (4). A room gives up pieces that it needs again
  only for an event that could get no others, however few there are (5). Jobs keep their ids as time passes
  and as others are done, except as the limits say. No piece is put away in a gap of under 30 minutes if it
  could have waited for a long one. The plan doesn't always have the fewest possible jobs.
- **Rushes are tested on the same halls (8).** No finished job comes back so that fewer spare pieces are
  rushed, or to take through storage pieces that could go straight. No event is rushed if a count of the
  pieces shows that enough could reach it unhurried. With plenty in storage, nothing is rushed and no job
  comes back.
- **The board is tested on the same halls, with two kinds.** Doing its jobs gives each event just the problems
  that it showed, for the reasons shown (4). The tests also check its statuses, its order, which jobs come
  before which event, and that `days` leaves out no job that's open or opens in time (9).
- **Claims are tested on the same halls.** A report ends those on the open jobs that it finishes, and a change
  to an event ends or moves just those that NOTES.md says. No claim on a job to storage comes to wait through
  a later event (14).
- **The server is tested on random days.** After each booking, report, tick, claim, wait or crash, its JSON
  agrees with plain lists of what it was told: the jobs start from the last reports (2), valid requests are
  accepted, and claims last and end as NOTES.md says, whatever the carrying times (12). So do what each job
  needs, who's overbooked (6), which claims are refused (11), which events are `at_risk`, and `GET /my-jobs`.
  A day on which reports of the new counts stand in for the ticks, and refused ticks aren't sent, has the same
  hall and board at each step, once the claims on jobs that were ticked off in full are given up (13).
- **One person's time is tested on generated jobs.** They can do all those for which they aren't overbooked,
  and are overbooked only if they can't do them all.
- **Secretaries come and go at random in one test.** Each can remove just those before them, and the newest is
  always left (10).
- **Fixed scenes test the rest.** They cover races, power cuts, most of the limits, who may call each route,
  and that a stranger can't tell that an event or a report was made (7). test/largest.py runs the built server
  with its most rooms, kinds and events, and with volunteers who have 500 claims each.
