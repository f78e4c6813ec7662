import ./hours { budget_for, small_battery }

const half_full = Battery { ..small_battery, max_charge_w: 200 }

test "a load may use everything down to the reserve" {
  var budget = budget_for(half_full, "x")
  expect budget.admit(0, [401]) == :battery_too_low
  expect budget.admit(0, [400]) is none
}

test "the grid carries any load, and charges the battery meanwhile" {
  var budget = budget_for(half_full, ".x")
  expect budget.admit(0, [9000, 601]) == :battery_too_low
  expect budget.admit(0, [9000, 600]) is none
}

test "charging stops at the capacity" {
  var budget = budget_for(half_full, ".....xx")
  expect budget.admit(5, [450, 451]) == :battery_too_low
  expect budget.admit(5, [450, 450]) is none
}

test "loads share the power limit" {
  var budget = budget_for(half_full, "...x")
  expect budget.admit(3, [500]) is none
  expect budget.admit(3, [301]) == :over_power_limit
  expect budget.admit(3, [300]) is none
}

test "a later load that was admitted first keeps its energy" {
  var budget = budget_for(half_full, "x.x")
  expect budget.admit(2, [500]) is none
  expect budget.admit(0, [101]) == :kept_for_higher_rank
  expect budget.admit(0, [100]) is none
}

test "a load that's refused partway leaves nothing behind" {
  var budget = budget_for(half_full, "xx")
  expect budget.admit(0, [300, 300]) == :battery_too_low
  expect budget.slots.all(slot => slot.load_w == 0)
}
