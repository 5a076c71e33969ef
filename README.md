# Village Hall Changeovers

A chore board for one hall, as a JSON service that stores its data. The secretary enters each event's
layout. The service works out the jobs that turn the rooms, as they were last reported, into those
layouts. Volunteers claim the jobs, and report how they really left the rooms.

## Run it

    stet build
    SECRETARY_NAME=sue SECRETARY_PASSWORD='a long password' tmp/main

It listens on 127.0.0.1:8080 and saves in data/. `HOST`, `PORT` and `DATA` change those. The two
settings above make the secretary's account, and are needed only once. In another terminal:

```sh
call() { curl -s -X "$1" "127.0.0.1:8080$2" -H "Authorization: Bearer $TOKEN" ${3:+--json "$3"}; }
TOKEN=$(curl -s 127.0.0.1:8080/login --json '{"name":"sue","password":"a long password"}' |
  sed 's/.*"token":"\([^"]*\)".*/\1/')

call PUT /rooms/main
call PUT /furniture/chairs '{"total":80,"heavy":false}'
call PUT /furniture/mats '{"total":12,"heavy":true}'
call POST /events '{"title":"Lecture","room":"main","layout":{"chairs":60},
  "starts":"2035-03-01T19:00:00Z","ends":"2035-03-01T21:00:00Z"}'

call POST /reports '{"rooms":{"main":{"mats":12}}}'     # how the toddlers' gym left it
call GET /jobs                                          # 12 mats to put away, 60 chairs to set out
call PUT /jobs/mats.main.storage.by2056388400000000/claim
call POST /reports '{"rooms":{"main":{"chairs":45}}}'
call GET '/board?days=5000'                             # 15 chairs to go, and the mats lack a second person
```

## Routes

| Who | Route | What it does |
|-|-|-|
| Anyone | `POST /join`, `POST /login` | Take a `name` and a `password`, and return a bearer `token`. `POST /logout` ends it |
| Secretary | `GET /people` | Lists who has joined. Pass a page's `next` as `?from=` |
| | `POST /people/:id/admit`, `DELETE /people/:id` | Make someone a volunteer, or remove them |
| | `PUT`, `DELETE /rooms/:name` | Add or remove a room |
| | `PUT`, `DELETE /furniture/:kind` | Set a kind's `total` and whether it's `heavy`, or remove it |
| | `POST /events`, `PUT`, `DELETE /events/:id` | Add, replace or cancel an event |
| Volunteers and secretary | `GET /hall`, `GET /events` | Where everything was last reported, and the unfinished events |
| | `GET /jobs` | The jobs that can be done now, most urgent first |
| | `GET /board?days=14` | Each event's `status`, `jobs` and `problems`, then `putting_away` and `lacking_a_second_person` |
| | `PUT`, `DELETE /jobs/:id/claim` | Claim a job from either list, or give it up |
| | `POST /reports` | Give the counts that are now in some rooms. Storage makes up the difference |

- **An event** has one room. Its `layout` is exact, so anything else has to leave, unless the event
  names that kind in `may_stay`, as in `"may_stay":["chairs"]`. Spare chairs that a later event needs
  then stay out through it.
- **A job** moves `count` pieces of a `kind` `from` one place `to` another, between `opens` and `due`.
  Either time is null if there's no such limit. Jobs that are open together can be done in any order.
  Only a report finishes a job.
- **A status** is `jobs_remain`, `ready`, `waiting` (for an earlier event's jobs), `under_way` or
  `at_risk`. Each problem gives a kind, the number `needed` and `expected`, and a `reason`:
  `not_enough` pieces can be had, or there's `no_time` to change the room.

## What's proved, and what's tested

Proved, for every input:
- No planned job's window overlaps an event in the room that it leaves or enters, and no job that's
  open now involves a room in use. That's for the diary that the planner is given. Reading the diary
  from the store, and writing the jobs as JSON, are only tested.
- For each kind, the counts in the rooms and in storage add up to the total, and none is negative.
- An accepted recount of a kind sets the rooms that it names, and changes no other room and no total.
  That it's accepted whenever the pieces exist is only tested.

Checked on every change, which is refused otherwise: the role that may make it, that a room has one
event at a time, that furniture is only in rooms that exist, and that people claim only for themselves
and never join a full job.

Only tested:
- On generated halls: the jobs can be carried out, each event gets its layout unless there's a good
  reason, and with enough in storage no room is brought pieces that could have stayed there. The plan
  doesn't always have the fewest possible jobs.
- Through the server: jobs follow the reports, the board's statuses and heavy jobs, when claims end, who
  may read what, races, and crashes. test/largest.py runs the built server with its most rooms, kinds
  and events.
