const half_full = Battery {
  capacity_wh: 1000,
  reserve_wh: 100,
  charge_wh: 500,
  max_charge_w: 200,
  max_discharge_w: 800,
}

// Each character is an hour without sun, and an x is a cut.
fn budget_for(hours: Str) -> Budget {
  slots = hours.bytes.map(hour => Conditions {
    minutes: 60,
    is_cut: hour == 'x',
    solar_wh: 0,
    whole_minutes: 60,
    whole_solar_wh: 0,
  })

  Budget.new(half_full, slots)
}

test "a load may use everything down to the reserve" {
  var budget = budget_for("x")
  expect budget.admit(0, [401]) == :battery_too_low
  expect budget.admit(0, [400]) is none
}

test "the grid carries any load, and charges the battery meanwhile" {
  var budget = budget_for(".x")
  expect budget.admit(0, [9000, 601]) == :battery_too_low
  expect budget.admit(0, [9000, 600]) is none
}

test "charging stops at the capacity" {
  var budget = budget_for(".....xx")
  expect budget.admit(5, [450, 451]) == :battery_too_low
  expect budget.admit(5, [450, 450]) is none
}

test "loads share the power limit" {
  var budget = budget_for("...x")
  expect budget.admit(3, [500]) is none
  expect budget.admit(3, [301]) == :over_power_limit
  expect budget.admit(3, [300]) is none
}

test "a later load that was admitted first keeps its energy" {
  var budget = budget_for("x.x")
  expect budget.admit(2, [500]) is none
  expect budget.admit(0, [101]) == :kept_for_higher_rank
  expect budget.admit(0, [100]) is none
}

test "a load that's refused partway leaves nothing behind" {
  var budget = budget_for("xx")
  expect budget.admit(0, [300, 300]) == :battery_too_low
  expect budget.slots.all(slot => slot.load_w == 0)
}
