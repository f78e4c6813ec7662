import ./battery { Battery, Conditions }

// Places a load that's wanted from hour 1 on. Each character is an hour, and an x is a cut.
fn placed(watts: Watts, hours: Str) -> Schedule {
  battery = Battery {
    capacity_wh: 500,
    reserve_wh: 100,
    charge_wh: 500,
    max_charge_w: 300,
    max_discharge_w: 800,
  }

  slots = hours.bytes.map(hour => Conditions {
    minutes: 60,
    is_cut: hour == 'x',
    solar_wh: 0,
    whole_minutes: 60,
    whole_solar_wh: 0,
  })

  var budget = Budget.new(battery, slots)
  load = Steady { watts, wanted: [Period { start: 3600, end: 86_400 }] }
  load.place(edit budget, Timeline { start: 0, slot_minutes: 60 })
}

test "a load that fits is on whenever it's wanted" {
  expect placed(200, "xxx") == Schedule { outcome: :as_wanted, slots: [:off, :on(200), :on(200)] }
}

test "a load is shed when the battery runs low, and comes back with the grid" {
  schedule = placed(300, "xxx.x")
  expect schedule.slots == [:off, :on(300), :shed(:battery_too_low), :on(300), :on(300)]
  expect schedule.outcome == :shortened(:battery_too_low)
}

test "a load that never runs is dropped" {
  expect placed(801, "xxx").outcome == :dropped(:over_power_limit)
}
