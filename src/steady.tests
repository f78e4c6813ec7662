import ./battery { Battery }
import ./hours { budget_for, hourly, small_battery }

// Places a load that's wanted from hour 1 on, with a battery that's full at 500 Wh.
fn placed(watts: Watts, hours: Str) -> Schedule {
  var budget = budget_for(Battery { ..small_battery, capacity_wh: 500 }, hours)
  Steady { watts, wanted: [Period { start: 3600, end: 86_400 }] }.place(edit budget, hourly)
}

test "a load that fits is on whenever it's wanted" {
  expect placed(200, "xxx") == Schedule { outcome: :as_wanted, slots: [:off, :on(200), :on(200)] }
}

test "a load is shed when the battery runs low, and comes back with the grid" {
  schedule = placed(300, "xxx.x")
  expect schedule.slots == [:off, :on(300), :shed(:battery_too_low), :on(300), :on(300)]
  expect schedule.outcome == :shortened(:battery_too_low)
}

test "a load that never runs is dropped" {
  expect placed(801, "xxx").outcome == :dropped(:over_power_limit)
}
