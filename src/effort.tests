expect effort_of(60, false, 20, 10m) == Effort { people: 2, seconds: 600, fits: true }
expect effort_of(60, false, 20, 10m - 1us) == Effort { people: 3, seconds: 400, fits: true }
expect effort_of(1, true, 600, 4m) == Effort { people: 2, seconds: 600, fits: false }
expect effort_of(12, true, 0, 1us) == Effort { people: 2, seconds: 0, fits: true }
expect effort_of(10_000, true, 3_600, none) == Effort { people: 2, seconds: 36_000_000, fits: true }

// Four teams would be no slower, but a job that doesn't fit asks for all that it can use.
expect effort_of(7, false, 60, 1m) == Effort { people: 6, seconds: 120, fits: false }
