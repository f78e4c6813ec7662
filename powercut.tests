// Whole plans of steady loads and of cycles that haven't started. tests/ has the other kinds.

import ./src/cycle { Stage }
import ./src/schedule { Use }
import ./tests/household { Household, at, charges, cut, hour_long, hours, kept, steady }

// Six dark hours, and a small battery that's full and has 1,000 Wh above its reserve.
fn small_home(outages: [Period], essential: [Appliance], optional: [Appliance]) -> Request {
  battery = Battery {
    capacity_wh: 1200,
    reserve_wh: 200,
    charge_wh: 1200,
    max_charge_w: 300,
    max_discharge_w: 1000,
  }

  solar_wh: List<WattHours> = [0, 0, 0, 0, 0, 0]
  Request { start: 0, slot_minutes: 60, solar_wh, outages, battery, essential, optional }
}

// The usual household, by the hour, in a cut from 18:00 to 22:00.
fn dinnertime(charge_wh: WattHours, essential: [Appliance], optional: [Appliance]) -> Request {
  Household { slot_minutes: 60, outages: [hours(18, 22)], essential, optional, charge_wh }.request()
}

fn dialysis(from: Int, to: Int) -> Appliance {
  stages: List<Stage> = [Stage { watts: 900, minutes: 180 }]
  :cycle(Cycle { stages, window: hours(from, to), preferred_start: at(from) })
}

fn meal() -> Appliance { hour_long(2200, hours(18, 22), at(20)) }

fn lamp() -> Appliance { steady(10, hours(18, 22)) }

fn fridge() -> Appliance { steady(120, hours(18, 22)) }

test "the lowest rank goes without, even if it comes first in the day" {
  result = plan(small_home([hours(0, 4)], [], [steady(400, hours(2, 4)), steady(200, hours(0, 2))]))
  expect result.optional.map(schedule => schedule.outcome)
    == [:as_wanted, :shortened(:kept_for_higher_rank)]
  expect charges(result) == [1000, 1000, 600, 200, 500, 800]
}

test "essentials that are too much for the battery are served in rank order" {
  result = plan(small_home([hours(0, 6)], [steady(100, hours(0, 6)), steady(200, hours(0, 6))], []))
  expect result.essential[0].outcome == :as_wanted
  expect result.slots.map(slot => slot.load_w) == [300, 300, 100, 100, 100, 100]
}

test "a cut that outlasts the forecast is planned to its end" {
  result = plan(small_home([hours(5, 10)], [steady(200, hours(0, 24))], [steady(100, hours(5, 6))]))
  expect result.slots.size == 10
  expect result.essential[0].outcome == :as_wanted
  expect result.optional[0].outcome is :dropped(_)
}

test "a request with no forecast and no outages gets an empty timetable" {
  result = plan(Request { ..small_home([], [steady(200, hours(0, 24))], []), solar_wh: [] })
  expect result.slots.is_empty() and result.essential[0].slots.is_empty()
}

test "an optional load leaves what an essential one needs in a later cut" {
  // The hour between the cuts puts back only 300 Wh.
  cuts = [hours(0, 2), hours(3, 6)]
  result = plan(small_home(cuts, [steady(300, hours(3, 6))], [steady(400, hours(0, 2))]))
  expect result.essential[0].outcome == :as_wanted
  expect result.optional[0].slots[..2] == [:on(400), :shed(:kept_for_essentials)]
  expect kept(result) == [800, 800, 1100, 800, 500, 0]
}

test "an optional load may use what the grid will put back in time" {
  cuts = [hours(0, 2), hours(5, 6)]
  result = plan(small_home(cuts, [steady(1000, hours(5, 6))], [steady(450, hours(0, 2))]))
  expect result.optional[0].outcome == :as_wanted
  expect charges(result) == [750, 300, 600, 900, 1200, 200]
}

test "when an essential load will go short, not even the scraps go to an optional one" {
  result = plan(small_home([hours(0, 4)], [steady(400, hours(1, 4))], [steady(10, hours(0, 1))]))
  expect result.essential[0].outcome == :shortened(:battery_too_low)
  expect result.optional[0].outcome == :dropped(:kept_for_essentials)
}

test "nothing is kept for an essential load that the inverter could never carry" {
  result = plan(small_home([hours(0, 4)], [steady(1001, hours(1, 4))], [steady(10, hours(0, 1))]))
  expect result.essential[0].outcome == :dropped(:over_power_limit)
  expect result.optional[0].outcome == :as_wanted
}

test "nothing is kept for a meal that won't be cooked" {
  result = plan(dinnertime(2560, [meal()], [lamp()]))
  expect result.essential[0].outcome == :dropped(:battery_too_low)
  expect result.essential[0].slots == [:off, :off, :shed(:battery_too_low), :off]
  expect result.optional[0].outcome == :as_wanted
  expect charges(result) == [2550, 2540, 2530, 2520]
  expect kept(result) == [0, 0, 0, 0]
}

test "beside a dropped cycle, just what the other essentials use is kept" {
  essential = [fridge(), hour_long(600, hours(18, 22), at(19))]
  result = plan(dinnertime(1300, essential, [steady(100, hours(18, 22))]))
  expect result.essential.map(schedule => schedule.outcome)
    == [:as_wanted, :dropped(:battery_too_low)]
  expect result.optional[0].slots == [:on(100), :on(100), :on(100), :shed(:battery_too_low)]
  expect charges(result) == [1080, 860, 640, 520]
  expect kept(result) == [860, 740, 620, 0]
}

test "the grid doesn't charge for a meal that won't be cooked" {
  request = dinnertime(1560, [meal()], [lamp()])
  battery = Battery { ..request.battery, solar_headroom_wh: 1000 }
  result = plan(Request { ..request, start: at(16), battery })
  expect result.slots[..2].map(slot => slot.battery_action) == [:idle, :idle]
  expect result.optional[0].outcome == :as_wanted
  expect charges(result) == [1560, 1560, 1550, 1540, 1530, 1520]
}

test "an essential steady load keeps its remainder, even if it never gets a whole slot" {
  result = plan(dinnertime(2560, [steady(2200, hours(20, 21))], [lamp()]))
  expect result.essential[0].outcome == :dropped(:battery_too_low)
  expect result.optional[0].slots == List.filled(3, Use.shed(:kept_for_essentials)) + [:on(10)]
  expect charges(result) == [2560, 2560, 2560, 2550]
  expect kept(result) == [2560, 2560, 2560, 0]
}

test "an essential steady load keeps its remainder in a slot where a cycle is dropped too" {
  result = plan(dinnertime(850, [meal(), fridge()], [lamp()]))
  expect result.essential[0].outcome == :dropped(:battery_too_low)
  expect result.essential[1].slots
    == [:on(120), :on(120), :shed(:battery_too_low), :shed(:battery_too_low)]
  expect result.optional[0].outcome == :dropped(:kept_for_essentials)
  expect charges(result) == [730, 610, 610, 610]
  expect kept(result) == [730, 610, 610, 610]
}

test "an extra steady load, last among the essentials, gives them a margin" {
  dinner = hour_long(1500, hours(19, 20), at(19))
  home = Household { essential: [dinner], optional: [steady(280, hours(18, 19))], charge_wh: 2280 }
  bare = home.plan()
  expect (bare.essential + bare.optional).all(schedule => schedule.outcome == :as_wanted)
  expect charges(bare) == [2140, 2000, 1250, 500]
  expect kept(bare) == [2000, 2000, 1250, 0]

  result = Household { ..home, essential: [dinner, steady(20, cut())] }.plan()
  expect result.essential.map(schedule => schedule.outcome) == [:as_wanted, :as_wanted]
  expect result.optional[0].slots == [:on(280), :shed(:kept_for_essentials), :off, :off]
  expect charges(result) == [2130, 2120, 1360, 600]
  expect kept(result) == [2030, 2020, 1260, 0]
}

test "the plan runs on for an essential cycle that may start before the last cut is over" {
  result = plan(small_home([hours(4, 6)], [dialysis(5, 8)], [steady(200, hours(4, 5))]))
  expect result.slots.size == 8
  expect result.essential[0].outcome == :as_wanted
  expect result.optional[0].outcome == :dropped(:kept_for_essentials)
}

test "the plan runs on for an essential cycle that may start just as the last cut ends" {
  result = plan(small_home([hours(4, 6)], [dialysis(6, 9)], []))
  expect result.slots.size == 9 and result.essential[0].outcome == :as_wanted
}

test "a cut that's already over doesn't cost an essential cycle its place" {
  outages = each(List<Period>(), [hours(0, 1)])
  request = small_home(outages, [dialysis(each(2, 3), 6)], [])
  result = plan(Request { ..request, start: at(3), solar_wh: [0] })
  expect result.slots.size == 3 and result.essential[0].outcome is not :dropped(_)
}

test "a wash that's wanted after the cut isn't moved into it for lack of a forecast" {
  request =
    small_home([hours(0, 3)], [], [hour_long(600, hours(0, 6), at(4)), steady(300, hours(0, 3))])
  result = plan(Request { ..request, solar_wh: [] })
  expect result.optional.map(schedule => schedule.outcome) == [:as_wanted, :as_wanted]
  expect result.optional[0].slots == [:off, :off, :off, :off, :on(600)]
}

test "a wash that's too much for the battery waits for the grid, even past the forecast" {
  result = plan(small_home([hours(0, 6)], [], [hour_long(2000, hours(0, 9), at(1))]))
  expect result.optional[0].outcome == :moved(:over_power_limit)
  expect result.optional[0].slots.find(:on(2000)) == 6
}

test "an essential cycle that's wanted after the forecast and the cuts runs as wanted" {
  result = plan(small_home([hours(0, 2)], [hour_long(600, hours(each(0, 8), 12), at(8))], []))
  expect result.essential[0].outcome == :as_wanted
}

test "the plan goes on 366 days for a cycle, but a mistyped year costs only that cycle" {
  day = each(366, 367, 2_000_000)
  job = hour_long(600, hours(day * 24, day * 24 + 1), at(day * 24))
  result = plan(small_home([], [], [job, steady(10, hours(0, 1))]))
  expect result.slots.size == if day == 366 { 366 * 24 + 1 } else { 6 }
  expect result.optional.map(schedule => schedule.outcome)
    == [if day == 366 { :as_wanted } else { :dropped(:outside_window) }, :as_wanted]
}

test "an optional wash that lengthens the plan doesn't move an essential dinner" {
  request = Request {
    ..dinnertime(2560, [hour_long(1000, hours(18, 28), at(19))], []),
    outages: [hours(18, 20)],
  }

  alone = plan(request)
  expect alone.essential[0].outcome == :moved(:spares_battery)
  expect alone.essential[0].slots == [:off, :off, :on(1000)]

  result = plan(Request { ..request, optional: [hour_long(500, hours(18, 28), at(26))] })
  expect result.slots.size == 9 and result.optional[0].outcome == :as_wanted
  expect result.essential[0].slots == alone.essential[0].slots + List.filled(6, Use.off)
}

test "a longer plan can move a cycle that's wanted after 366 days, but never into them" {
  // The first is a whole number of slots in 366 days, and the second isn't.
  slot_minutes = each(1440, 1439)
  end = 366 * 24
  request = Request {
    ..small_home([hours(0, end)], [hour_long(1, hours(0, end + 200), at(end + 99))], []),
    slot_minutes,
  }

  stages: List<Stage> = List.filled(3, Stage { watts: 1, minutes: 1440 })
  long = Cycle { stages, window: hours(end, end + 200), preferred_start: at(end) }
  (alone, result) = (plan(request), plan(Request { ..request, optional: [:cycle(long)] }))

  first = (end * 60).ceil_div(slot_minutes)
  expect alone.essential[0].slots.find(:on(1)) == first
  expect result.essential[0].slots.find(:on(1)) is some(moved) and moved > first
}

test "a window that never closes doesn't lengthen the plan" {
  job = hour_long(600, hours(0, 70_000_000), at(0))
  expect plan(small_home([hours(0, 7)], [], [job])).slots.size == 8
}

test "a wash isn't moved to spare the battery if that would leave it emptier" {
  // At first the battery is full, so the sun is free. Two hours on, it would refill the battery.
  optional = [hour_long(310, hours(0, 3), at(0)), steady(500, hours(3, 4))]
  request = small_home([hours(0, 4)], [steady(700, hours(1, 2))], optional)
  result = plan(Request { ..request, solar_wh: [300, 0, 310, 0] })
  expect result.optional.map(schedule => schedule.outcome) == [:as_wanted, :as_wanted]
  expect charges(result) == [1190, 490, 790, 290]
}

test "a wash does move within a cut to sun that the battery has no room for" {
  request = small_home([hours(0, 3)], [], [hour_long(400, hours(0, 3), at(each(0, 2)))])
  result = plan(Request { ..request, solar_wh: [0, 400, 0] })
  expect result.optional[0].outcome == :moved(:spares_battery)
  expect charges(result) == [1200, 1200, 1200]
}

fn not_started(appliance: Appliance) -> Appliance {
  if appliance is :cycle(job) { :cycle(Cycle { ..job, minutes_done: 0 }) } else { appliance }
}

test "any valid request gets a plan, in which only a cycle is shed while the grid is on" (
  drawn: Request,
) {
  // A long search can draw a day-long cycle with a year of starts, which is slow unoptimized.
  set_time_limit(5m)

  // Most of the cycles that are drawn are under way, so it's also tried with none that is.
  request = each(drawn, Request {
    ..drawn,
    essential: drawn.essential.map(not_started),
    optional: drawn.optional.map(not_started),
  })

  result = plan(request)
  appliances = request.essential + request.optional
  for rank, schedule in result.essential + result.optional {
    if appliances[rank] is :cycle(_) { continue }
    for slot, use in schedule.slots { expect use is not :shed(_) or result.slots[slot].is_cut }
  }
}
