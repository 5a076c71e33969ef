# Village Hall Changeovers

A chore board for one hall, as a JSON service that stores its data. The secretary enters each event's
layout. The service works out the jobs that turn the rooms, as they were last reported, into those
layouts. Volunteers claim the jobs, and tick them off or report how they really left the rooms.

## Run it

    stet build
    SECRETARY_NAME=sue SECRETARY_PASSWORD='a long password' tmp/main

It listens on 127.0.0.1:8080 and saves in data/. `HOST`, `PORT` and `DATA` change those. The two
settings above make the secretary's account, and are needed only once. In another terminal:

```sh
call() { curl -s -X "$1" "127.0.0.1:8080$2" -H "Authorization: Bearer $TOKEN" ${3:+--json "$3"}; }
TOKEN=$(curl -s 127.0.0.1:8080/login --json '{"name":"sue","password":"a long password"}' |
  sed 's/.*"token":"\([^"]*\)".*/\1/')

call PUT /rooms/main
call PUT /furniture/chairs '{"total":80,"heavy":false}'
call PUT /furniture/mats '{"total":12,"heavy":true}'
call POST /events '{"title":"Lecture","room":"main","layout":{"chairs":60},
  "starts":"2035-03-01T19:00:00Z","ends":"2035-03-01T21:00:00Z"}'

call POST /reports '{"rooms":{"main":{"mats":12}}}'     # how the toddlers' gym left it
call GET /jobs                                          # 12 mats to put away, 60 chairs to set out
call PUT /jobs/mats.main.storage.by2056388400000000/claim
call POST /reports '{"rooms":{"main":{"chairs":45}}}'
call GET '/board?days=5000'                             # 15 chairs to go, and the mats lack a second person
call POST /jobs/chairs.storage.main.by2056388400000000/done '{"count":15}'
```

## Hand over to a new secretary

1. Restart the server with the new secretary's `SECRETARY_NAME` and `SECRETARY_PASSWORD`. Each name is
   tried only once, and no secretary is made if someone has it. So if a volunteer is to take over under
   their own name, remove them before the restart.
2. The new secretary logs in, and finds the old one's `id` in `GET /people`.
3. They call `DELETE /people/:id`. That ends the old one's sessions and claims, and leaves the events,
   rooms and counts. Until then, both are secretaries.

A secretary can remove only those who were made before them. Those who were made before the service kept
that order count as equals, whom only a newer one can remove.

## Routes

| Who | Route | What it does |
|-|-|-|
| Anyone | `POST /join`, `POST /login` | Take a `name` and a `password`, and return a bearer `token`. `POST /logout` ends it |
| Secretary | `GET /people` | Lists who has joined. Pass a page's `next` as `?from=` |
| | `POST /people/:id/admit`, `DELETE /people/:id` | Make someone a volunteer, or remove them or an earlier secretary |
| | `PUT`, `DELETE /rooms/:name` | Add or remove a room |
| | `PUT`, `DELETE /furniture/:kind` | Set a kind's `total`, whether it's `heavy` and optionally its `seconds_each`, or remove it |
| | `POST /events`, `PUT`, `DELETE /events/:id` | Add, replace or cancel an event |
| Volunteers and secretary | `GET /hall`, `GET /events` | Where everything was last reported, and the unfinished events |
| | `GET /jobs` | The jobs that can be done now, most urgent first |
| | `GET /my-jobs` | The jobs that the caller has claimed, however far off, in the same form and order |
| | `GET /board?days=14` | Each event's `status`, `jobs` and `problems`, then `putting_away`, `for_later_events` and `lacking_a_second_person` |
| | `PUT`, `DELETE /jobs/:id/claim` | Claim a job from any list, or give it up |
| | `POST /jobs/:id/done` | Tick a job off, by giving the `count` of pieces that went from its `from` to its `to` |
| | `POST /reports` | Give the counts that are now in some rooms. Storage makes up the difference |

- **An event** has one room. Its `layout` is exact, so anything else has to leave, unless the event
  names that kind in `may_stay`, as in `"may_stay":["chairs"]`. Spare chairs that a later event needs
  then stay out through it.
- **A job** moves `count` pieces of a `kind` `from` one place `to` another, between `opens` and `due`.
  Either time is null if there's no such limit. Jobs that are open together can be done in any order.
  Only a report or a tick finishes a job. Its `id` changes with its `due` time, even when it keeps its
  claims.
  The board lists a job before the event that it furnishes, and before the one whose room it clears.
  For events that touch, it lists them all before the first.
- **A tick** is the caller's report on the job's room, or on both if it has two, and gets 204. It needs no
  claim, the job needn't be open, and its `count`, from 1 to 10,000, may be less or more than the job's.
  One of at least the job's `count` ends that job's claims, which is all that sets it apart from a report.
  It gets 409 `too_many` if the last reports leave fewer than that in the job's `from`, and 404 if no job
  now has that id, as when it's been missed. Report the rooms then, if their counts are wrong.
- **Each tick counts, so partners who carry pieces together should send one between them.** A client that
  may send a tick again, as after a lost reply, should give it an `idempotency-key` header. A repeat with
  the same key isn't counted.
- **What a job needs** comes from its kind's `seconds_each`, the time that one team takes to carry one
  piece. A team is two people for a heavy kind, and otherwise one. `people_needed` is the people in the
  fewest teams that finish between `opens`, or now, and `due`. It's six at most. They take `seconds`, and
  `fits` says whether that's in time.
- **Who has time.** A job's `overbooked` has those in its `claimed_by` whose jobs add up to more than some
  stretch of time that has this one inside. They keep their claims, but `people_missing` doesn't count
  them as cover. A new claim gets 409 `taken` if nobody is missing, or else 409 `too_busy` if the caller
  would be overbooked for the job.
- **The board's other lists** have jobs that are open now or open within `days`. No event waits for those
  in `putting_away`, and only events beyond `days` wait for those in `for_later_events`.
  `lacking_a_second_person` repeats the board's heavy jobs that have people missing.
- **A status** is `under_way`, `at_risk`, `jobs_remain`, `waiting` (for an earlier event's jobs) or
  `ready`. That last means that the event has no jobs and its room suits it now, though an earlier event
  may yet change the room. Each problem gives a kind, the number `needed` and `expected`, and a `reason`:
  `not_enough` pieces can be had, or there's `no_time` to change the room. An event is `at_risk` if it has
  a problem, or lists a job that doesn't fit. But for events that touch, such a job puts at risk just those
  that would lack their layout without it, whichever lists it.

**A limit: partners may not be free at the same moment.** Each person's time is checked by itself. So a
heavy job can be shown as covered by two people who each have time for it, but never together.

**A limit: setting out always uses the last gap before its event,** however short, even if the pieces could
have stayed through an earlier event. Only putting away looks for a longer gap.

**A limit: a report doesn't finish a job that isn't open yet.** It can't say which job it was for, and may
only tell how an earlier event left the room. So if that job is still needed, it keeps its claims. Tick
off a job that you do early.

**A limit: a job that's done as offered can replace others,** whose claims then end. It has to take pieces
out of a room, and that kind's jobs have to fetch from storage, in all, at least as many pieces as it has
now. A weekly event can add up to that, so it can happen, rarely, though storage never runs out.

**A limit: a finished job can still come back,** though never to avoid a rush. It takes the same conditions.
Pieces that have been carried count where they now are, and may be given to another event than was
planned. That's nearly always when a room has to lend pieces that it needs again: those that it sent to
storage for a later event go to an earlier one, and it's asked for more.
Storage is used before a loan however long or short the loan's window is, so this can happen several
times over, until the earlier event has all that it needs.

**A limit: an event can still be rushed if sparing it would take pieces that another event is to have.**
That's either an earlier event, which is served first, or in two cases a room that needs them again. See
the rule on rushes in NOTES.md.

## What's proved, and what's tested

The numbers are those of the rules in NOTES.md.

Proved, for every input:
- **No job during an event (1).** No job that's shown overlaps an unfinished event in either of its rooms,
  or is `open_now` while one is on. That covers the board, `GET /jobs`, `GET /my-jobs` and the reply to a
  claim. Every job in `GET /jobs` is `open_now`.
- **Exact counts (3).** For each kind, the stored counts in the rooms and in storage add up to the total,
  and none is negative. Starting from a new hall, no route leaves pieces in a room that doesn't exist.
- **Reports (2, 3).** A report is recorded just when it names at least one room, gives a count for each,
  has only the hall's rooms and kinds, and storage can make up the difference for every kind. It then
  sets the counts that it gives, and changes no other room's count, total or carrying time. Otherwise it
  changes nothing.
- **Ticks (3, 13).** A tick is refused if the job's `from` has too few pieces, and otherwise the counts
  that it works out make a valid report. An accepted tick moves its `count` from there to the job's `to`,
  changes no other count or total, and becomes the last report of just the job's rooms. A refused tick
  changes nothing. A tick of the whole job removes all of that job's claims. What the replanning after a
  tick does to claims is only tested.
- **Heavy jobs (6).** A heavy job needs two people at least, and has people missing unless two different
  people have claimed it. Two are enough if its kind takes no time. `lacking_a_second_person` has every
  heavy job on the board that has people missing, and no other.
- **What a job needs.** Given a count, a kind and the time that there is, the people, `seconds` and `fits`
  are worked out as NOTES.md says. That each job shows the answer for its own is only tested.
- **Cover (6).** A job's `people_missing` is its `people_needed` less its claimants, and never below 0.
  Each person counts once, and not at all if they were found to be overbooked.
- **Who has time (6, 11).** Given one person's jobs and the time that each takes, they're found to be
  overbooked for just those inside a stretch of time that has more work than fits. Taking on a job for
  which they have time overbooks them for no other. Gathering each person's jobs and times, and using the
  answer for cover and for new claims, are only tested.
- **New claims (11).** A new claim is accepted just when the job has people missing and the caller isn't
  found to be overbooked for it, though the quota may still refuse it. Nobody can claim for someone else,
  or join a full team on a job whose kind takes no time. The exception to both is that claims may be
  moved together from one job to another, as when its id changes.

What those proofs leave out:
- **The routes' own steps.** Reading a request, finding its job by the id, passing on its count and its
  caller, and writing the reply are only tested. So is all that `GET /hall` shows.
- **Which jobs and claims there are.** The proofs would also hold of a board with jobs missing, or with
  claims that should have ended. That the jobs are the right ones after a report or a tick, and that
  claims end or move when they should, is only tested.
- **The store, and panics.** They take the store's word for its tables and indexes, rely on the checks
  below for an event's room and times, and say nothing of a call that panics.

Checked on every change, which is refused otherwise: the role that may make it (7), that a room has one
event at a time, that an event has only the hall's rooms and kinds and times that can be planned, and
the quotas. Also that someone else's claim moves only when the events change, to a job with the same
kind and places, and leaves its old job.

Only tested:
- **Plans, for generated halls of three rooms.** The jobs can be done at any time in their windows, and
  each event gets its layout unless there's a good reason (4). A room gives up pieces that it needs again
  only for an event that could get no others, however few there are (5). Jobs keep their ids as time
  passes and as others are done, except as the limit above says. The plan doesn't always have the fewest
  possible jobs.
- **Short gaps, for the same halls.** No piece is put away in one if it could have waited for a long one.
- **Rushes, for the same halls.** No finished job comes back so that fewer spare pieces are rushed, or
  to take through storage pieces that could go straight (8). No event is rushed if a count of the pieces
  shows that enough could reach it unhurried (8). With plenty in storage, nothing is rushed and no job
  comes back.
- **The board, for the same halls with two kinds.** Doing its jobs gives each event just the problems
  that it showed, for the reasons shown (4). Also its statuses, its order, which jobs come before which
  event, and that `days` leaves out no job that's open or opens in time (9).
- **Claims, for the same halls.** A report ends those on the open jobs that it finishes, and a change to
  an event ends or moves just those that NOTES.md says. No claim on a job to storage comes to wait
  through a later event (14).
- **The server, on random days.** After each booking, report, tick, claim, wait or crash, its JSON agrees
  with plain lists of what it was told: the jobs start from the last reports (2), valid requests are
  accepted, and claims last and end as NOTES.md says, whatever the carrying times (12). So do what each
  job needs, who's overbooked (6), which claims are refused (11), which events are `at_risk`, and
  `GET /my-jobs`. A day on which reports of the new counts stand in for the ticks, and refused ticks
  aren't sent, has the same hall and board at each step, once the claims on jobs that were ticked off in
  full are given up (13).
- **One person's time, for generated jobs.** They can do all those for which they aren't overbooked, and
  are overbooked only if they can't do them all.
- **Secretaries, as they come and go at random.** Each can remove just those before them, and the newest
  is always left (10).
- **Fixed scenes.** Races, power cuts, who may call each route, and that a stranger can't tell that an
  event or a report was made (7). test/largest.py runs the built server with its most rooms, kinds and
  events, and with volunteers who have 500 claims each.
