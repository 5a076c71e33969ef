// How many people a job takes, and for how long.

// How many seconds one team takes to carry one piece, between any two places.
pub type CarryingTime = Int where 0 <= it <= 3_600
