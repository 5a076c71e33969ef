// How many people a job takes, and for how long.

// How many seconds one team takes to carry one piece, between any two places.
pub type CarryingTime = Int where 0 <= it <= 3_600

const max_people = 6

pub fn team_size(is_heavy: Bool) -> Int {
  if is_heavy { 2 } else { 1 }
}

// `seconds` is how long those people take, and `fits` is whether they finish in time.
pub data Effort { people: Int, seconds: Int, fits: Bool }

// Finds the fewest teams that finish in time, or else the most that the job can use. `time` is none
// if there's no limit.
pub fn effort_of(
  count: Int,
  is_heavy: Bool,
  seconds_each: CarryingTime,
  time: Duration?,
) -> Effort {
  team = team_size(is_heavy)
  var teams = 1
  loop {
    seconds = count.ceil_div(teams) * seconds_each
    fits = if time is some(limit) { seconds * 1_000_000 <= limit.micros() } else { true }
    if fits or teams >= min(count, max_people / team) {
      return Effort { people: teams * team, seconds, fits }
    }

    teams += 1
  }
}
