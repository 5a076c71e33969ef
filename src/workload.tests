import random { Rng }
import ./diaries { at }

fn task(opens: Int, due: Int, minutes: Int) -> Task {
  Task { time: Window { opens: at(opens), closes: at(due) }, takes: 1m * minutes }
}

expect overbooked([]) == []
expect overbooked([task(0, 32, 20), task(0, 32, 12)]) == [false, false]
expect overbooked([task(0, 31, 20), task(0, 31, 12)]) == [true, true]

// Any two of these can be done, but not all three.
expect overbooked([task(0, 20, 12), task(5, 25, 7), task(10, 30, 12)]) == [true, true, true]

// An overload reaches a nearby job only if the stretch that has them all is overloaded too.
expect overbooked([task(0, 10, 10), task(0, 10, 10), task(10, 20, 1)]) == [true, true, true]
expect overbooked([task(0, 10, 10), task(0, 10, 10), task(10, 21, 1)]) == [true, true, false]

const last_minute = 24

fn draw_tasks(edit rng: Rng) -> List<Task> {
  tasks = List.filled_by(rng.below(8), _ => {
    opens = rng.below(last_minute)
    length = 1 + rng.below(last_minute - opens)
    task(opens, opens + length, 1 + rng.below(length))
  })

  tasks.sorted_by(drawn => drawn.time.closes)
}

// Works through the day a minute at a time, always on the open task that's due first. That finishes
// them all in time if any way does.
fn can_all_be_done(tasks: [Task]) -> Bool {
  var left = copy tasks
  for minute in 0..last_minute {
    next = left.find_where(it => it.takes > 0s and it.time.has(at(minute))) else continue
    left[next] = Task { ..left[next], takes: left[next].takes - 1m }
  }

  left.all(it => it.takes == 0s)
}

test "someone can do all the jobs for which they aren't overbooked, and needn't be told otherwise" (
  seed: u64,
) {
  var rng = random.new(seed)
  for _ in 0..20 {
    tasks = draw_tasks(edit rng)
    found = overbooked(tasks)
    expect can_all_be_done(tasks) == not found.has(true)

    var kept = List<Task>()
    for number, drawn in tasks {
      if not found[number] { kept.push(drawn) }
    }

    expect can_all_be_done(kept)
  }
}
