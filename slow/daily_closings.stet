// Fills and closes a new slot each day for a year, and stops if that takes 50 MB. Build it with
// `stet build`, since `stet run` doesn't optimize.
import slotting { Rack }
import tasks
import /tests/insist { insist }

const size = 100_000
const spare = -1

fn main() {
  tasks.isolated(limits: tasks.Limits { memory: 50_000_000 }, close_daily)
}

fn close_daily() {
  var rack = Rack<Int, Int>.new()
  rack.declare(spare, size)
  for day in 0..365 {
    rack.declare(day, size)
    for item in 0..size { _ = rack.insert(item, [day, spare]) }
    insist(rack.close(day).size == size, "one move for each occupant")
    for item in 0..size { _ = rack.remove(item) }
  }

  insist(rack.slots().size == 366 and rack.items().is_empty(), "366 empty slots")
}
