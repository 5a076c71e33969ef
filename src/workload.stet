// Whether one person has time for all of their jobs. They can break off one job for another.
import ./schedule { Window }

// A job that takes this much of the person, at any point in its time.
pub data Task { time: Window, takes: Duration } where takes >= 0s

// Says of each task whether some stretch of time that has it inside is too short for all that it
// has. The tasks have to be in the order that they're due.
pub fn overbooked(tasks: [Task]) -> List<Bool> {
  require every i in 1..tasks.size { tasks[i - 1].time.closes <= tasks[i].time.closes }

  var found = List.filled(tasks.size, false)
  for first in tasks {
    opens = first.time.opens
    for number in 0..longest_overload(tasks, opens) {
      if tasks[number].time.opens >= opens { found[number] = true }
    }
  }

  found
}

// Of the overloaded stretches from this moment, finds the longest that ends as one of its tasks is
// due. Returns how many tasks are due by then, or 0 if there's no such stretch.
fn longest_overload(tasks: [Task], opens: Moment) -> Size {
  var total = 0, due_by_then = 0
  for number, task in tasks {
    if task.time.opens < opens { continue }
    total += task.takes.micros()
    if total > task.time.closes.micros() - opens.micros() { due_by_then = number + 1 }
  }

  due_by_then
}
