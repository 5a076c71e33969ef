// How many people a job takes, and for how long.

// How many seconds one team takes to carry one piece, between any two places.
pub type CarryingTime = Int where 0 <= it <= 3_600

const max_people = 6

pub fn team_size(is_heavy: Bool) -> Int {
  if is_heavy { 2 } else { 1 }
}

// `seconds` is how long those people take, and `fits` is whether they finish in time.
pub data Effort { people: Int, seconds: Int, fits: Bool }

// Whether this many teams, carrying whole pieces side by side, finish in time.
spec fn can_finish(teams: Int, count: Int, seconds_each: Int, time: Duration?) -> Bool {
  if time is some(limit) {
    count.ceil_div(max(teams, 1)) * seconds_each * 1_000_000 <= limit.micros()
  }
}

// Finds the fewest teams that finish in time, or else the most that the job can use. `time` is none
// if there's no limit.
pub fn effort_of(
  count: Int,
  is_heavy: Bool,
  seconds_each: CarryingTime,
  time: Duration?,
) -> Effort {
  require if time is some(limit) { limit >= 0s }
  spec used = if is_heavy { result.people / 2 } else { result.people }
  claim 1 <= result.people <= 6 and if is_heavy { result.people >= 2 and result.people % 2 == 0 }
  claim used <= max(count, 1) and result.seconds == count.ceil_div(used) * seconds_each
  claim result.fits == can_finish(used, count, seconds_each, time)
  claim every fewer in 1..used { not can_finish(fewer, count, seconds_each, time) }
  claim result.fits or result.people == 6 or used >= count
  claim if seconds_each == 0 or time is none { used == 1 and result.fits }

  team = team_size(is_heavy)
  var teams = 1
  loop {
    seconds = count.ceil_div(teams) * seconds_each
    fits = if time is some(limit) { seconds * 1_000_000 <= limit.micros() } else { true }
    if fits or teams >= min(count, max_people / team) {
      return Effort { people: teams * team, seconds, fits }
    }

    teams += 1
  }
}
