// Whether one person has time for all of their jobs. They can break off one job for another.
import ./schedule { Window }

// A job that takes this much of the person, at any point in its time.
pub data Task { time: Window, takes: Duration } where takes >= 0s

spec fn Task.is_inside(self, stretch: Window) -> Bool {
  stretch.opens <= @time.opens and @time.closes <= stretch.closes
}

// How many microseconds the tasks inside the stretch take.
spec fn demand(tasks: [Task], stretch: Window) -> Int {
  tasks.sum(task => if task.is_inside(stretch) { task.takes.micros() } else { 0 })
}

spec fn is_overloaded(tasks: [Task], stretch: Window) -> Bool {
  demand(tasks, stretch) > stretch.closes.micros() - stretch.opens.micros()
}

pub spec fn is_overbooked(tasks: [Task], task: Task) -> Bool {
  any stretch: Window { task.is_inside(stretch) and is_overloaded(tasks, stretch) }
}

// So a new claim need only be weighed for its own job.
pub proof fn taking_what_fits_overbooks_nothing(tasks: [Task], added: Task, task: Task) {
  require not is_overbooked(tasks + [added], added)
  claim is_overbooked(tasks + [added], task) == is_overbooked(tasks, task)
}

spec fn are_in_order(tasks: [Task]) -> Bool {
  every i in 0..tasks.size, j in i..tasks.size { tasks[i].time.closes <= tasks[j].time.closes }
}

// Whether no overloaded stretch that opens at this moment has the task inside.
spec fn is_clear_from(tasks: [Task], task: Task, opens: Moment) -> Bool {
  every stretch: Window {
    if stretch.opens == opens and task.is_inside(stretch) { not is_overloaded(tasks, stretch) }
  }
}

// Says of each task whether the person is overbooked for it. The tasks have to be in the order that
// they're due.
pub fn overbooked(tasks: [Task]) -> List<Bool> {
  require every i in 1..tasks.size { tasks[i - 1].time.closes <= tasks[i].time.closes }
  claim result.size == tasks.size
  claim every number, task in tasks { result[number] == is_overbooked(tasks, task) }

  var found = List.filled(tasks.size, false)
  for done, first in tasks {
    invariant every i, task in tasks {
      if found[i] { is_overbooked(tasks, task) }
    }

    invariant every i, task in tasks {
      found[i] or every j in 0..done { is_clear_from(tasks, task, tasks[j].time.opens) }
    }

    opens = first.time.opens
    reach = longest_overload(tasks, opens)
    for number in 0..reach {
      if tasks[number].time.opens >= opens { found[number] = true }
    }
  }

  prove every i, task in tasks { found[i] or not is_overbooked(tasks, task) } by {
    only_openings_matter(tasks, task)
  }

  found
}

// An overloaded stretch is still overloaded if it's cut to begin with the first task to open in it.
proof fn only_openings_matter(tasks: [Task], task: Task) {
  claim if tasks.has(task) and is_overbooked(tasks, task) {
    any first in tasks { not is_clear_from(tasks, task, first.time.opens) }
  }

  prove every stretch: Window {
    if tasks.has(task) and task.is_inside(stretch) and is_overloaded(tasks, stretch) {
      any first in tasks { not is_clear_from(tasks, task, first.time.opens) }
    }
  } by {
    cut_to_first(tasks, task, stretch)
  }
}

proof fn cut_to_first(tasks: [Task], task: Task, stretch: Window) {
  claim if tasks.has(task) and task.is_inside(stretch) and is_overloaded(tasks, stretch) {
    any first in tasks { not is_clear_from(tasks, task, first.time.opens) }
  }

  if tasks.filter(it => it.is_inside(stretch)).min_by(it => it.time.opens) is some(first) {
    cut = Window { opens: first.time.opens, closes: stretch.closes }
    prove every other in tasks { other.is_inside(cut) == other.is_inside(stretch) }
  }
}

// Of the overloaded stretches from this moment, finds the longest that ends as one of its tasks is
// due. Returns how many tasks come up to and including that one, or 0 if there's no such stretch.
fn longest_overload(tasks: [Task], opens: Moment) -> Size {
  proved require are_in_order(tasks)
  claim result <= tasks.size
  claim if result > 0 {
    is_overloaded(tasks, Window { opens, closes: tasks[result - 1].time.closes })
  }

  claim every i in result..tasks.size { is_clear_from(tasks, tasks[i], opens) }

  var total = 0, reach = 0
  for number, task in tasks {
    invariant every stretch: Window {
      if stretch.opens == opens
          and (number == 0 or tasks[number - 1].time.closes <= stretch.closes) {
        demand(tasks[..number], stretch) == total
      }
    }

    if task.time.opens < opens { continue }
    total += task.takes.micros()
    if total > task.time.closes.micros() - opens.micros() { reach = number + 1 }
  }

  reach
}
