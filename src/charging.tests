import ./hours { budget_for, hourly, small_battery }

const low = Battery { ..small_battery, charge_wh: 200 }

test "the grid fills the battery as fast as it may" {
  slots = plan_charging(budget_for(low, ".x..."), hourly)
  expect slots.map(slot => slot.battery_wh) == [500, 500, 800, 1000, 1000]
  expect slots[0].battery_action == :topping_up and slots[4].battery_action == :idle
}

test "the sun is used before the grid" {
  var budget = budget_for(low, "g", sun_wh: 250)
  expect budget.admit(0, [100]) is none
  slot = plan_charging(budget, hourly)[0]
  expect (slot.solar_used_wh, slot.grid_wh, slot.charged_wh) == (250, 150, 300)
}

test "the sun charges during a cut, and what doesn't fit is unused" {
  slots = plan_charging(budget_for(low, "sss", sun_wh: 400), hourly)
  expect slots.map(slot => slot.solar_unused_wh) == [100, 100, 200]
  expect slots.all(slot => slot.battery_action == :charging_from_solar)
}

test "headroom is given up as late as a cut allows, and only as far as it needs" {
  var budget = budget_for(Battery { ..low, solar_headroom_wh: 700 }, "....x")
  expect budget.admit(4, [600]) is none
  slots = plan_charging(budget, hourly)
  expect slots.map(slot => slot.battery_wh) == [300, 300, 400, 700, 100]
  expect slots.map(slot => slot.battery_action)
    == [:topping_up, :idle, :charging_for_cut, :charging_for_cut, :discharging]
}

test "the reserve is refilled whatever the headroom" {
  budget = budget_for(Battery { ..low, charge_wh: 0, solar_headroom_wh: 5000 }, "..")
  expect plan_charging(budget, hourly).map(slot => slot.battery_wh) == [100, 100]
}
