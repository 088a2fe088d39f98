// However a slot is emptied and closed, it keeps no memory for its former items.
import slotting { Capacity, Rack, Revision }
import tasks

type Ending =
  | remove_and_close
  | remove_and_revise
  | rehouse_by_closing
  | rehouse_by_revision
  | depart_in_revision
  | relist_and_close
  | shrink_and_close

const size = 1_000
const spare = -1

fn resizing(slot: Int, capacity: Size) -> Revision<Int, Int> {
  Revision { capacities: [Capacity { slot, capacity }] }
}

fn remove_all(edit rack: Rack<Int, Int>) {
  for item in rack.items() { _ = rack.remove(item) }
}

fn end_day(edit rack: Rack<Int, Int>, slot: Int, ending: Ending) {
  match ending {
    :remove_and_close => {
      remove_all(edit rack)
      _ = rack.close(slot)
    }
    :remove_and_revise => {
      remove_all(edit rack)
      _ = rack.revise(resizing(slot, 0))
    }
    :rehouse_by_closing => _ = rack.close(slot)
    :rehouse_by_revision => _ = rack.revise(resizing(slot, 0))
    :depart_in_revision =>
      _ = rack.revise(Revision { ..resizing(slot, 0), departures: rack.items() })
    :relist_and_close => {
      for item in rack.items() { _ = rack.set_accepted(item, [spare]) }
      _ = rack.close(slot)
    }
    :shrink_and_close => {
      _ = rack.revise(resizing(slot, 1))
      _ = rack.close(slot)
    }
  }

  remove_all(edit rack)
}

// Returns how many slots end up closed.
fn close_daily(days: Int, ending: Ending) -> Int {
  var rack = Rack<Int, Int>.new()
  rack.declare(spare, size)
  for day in 0..days {
    rack.declare(day, size)
    for item in 0..size { _ = rack.insert(item, [day, spare]) }
    end_day(edit rack, day, ending)
  }

  rack.slots().count(slot => rack.capacity_of(slot) == 0)
}

test "300 closed slots fit in less memory than their former items' numbers would" {
  ending = each(Ending.all)
  limits = tasks.Limits { memory: 2_000_000 }
  expect tasks.isolated(limits, () => close_daily(300, ending)) == 300
}
