// Whole plans with a cycle that's under way.

import /src/cycle { Cycle, Stage }
import /src/reason { Reason }
import /src/schedule { Schedule, Use }
import ./household { Household, as_wanted, at, between, charges, cut, hours, kept, steady, wash }

fn dishwasher() -> Cycle {
  Cycle { ..wash(30), stages: [Stage { watts: 600, minutes: 60 }] }
}

fn with_no_cut(job: Cycle) -> Schedule {
  result = Household { outages: [], optional: [:cycle(job)] }.plan()
  expect result.slots.size == result.optional[0].slots.size
  result.optional[0]
}

fn carried_on() -> Schedule { as_wanted([:on(200), :on(600), :off, :off]) }

test "what's left of a wash is laid out from the start, and the plan ends with it" {
  expect with_no_cut(wash(10)) == as_wanted([:on(2000), :on(200), :on(600)])
  expect with_no_cut(wash(20)) == as_wanted([:on(200), :on(600)])
  expect with_no_cut(wash(79)) == as_wanted([:on(600)])
  expect with_no_cut(wash(each(80, 500))) == as_wanted([])
}

test "a wash that's under way carries on through a cut" {
  result = Household { optional: [:cycle(wash(20))] }.plan()
  expect result.optional == [carried_on()]
  expect charges(result) == [2460, 2160, 2160, 2160]
}

test "a wash that hasn't started waits for the grid" {
  result = Household { optional: [:cycle(wash(0))] }.plan()
  expect result.slots.size == 7
  expect result.optional[0].outcome == :moved(:outside_window)
  expect result.optional[0].slots == [:off, :off, :off, :off, :on(2000), :on(200), :on(600)]
}

test "once it's under way, its window and preferred start no longer count" {
  job = each(
    Cycle { ..wash(20), window: between(at(16), at(17, 30)) },
    Cycle { ..wash(20), window: hours(21, 23) },
    Cycle { ..wash(20), preferred_start: at(21) },
  )

  expect Household { optional: [:cycle(job)] }.plan()
    == Household { optional: [:cycle(wash(20))] }.plan()
}

test "it outranks a load that's listed before it, whose schedule still comes first" {
  appliances = [steady(300, cut()), :cycle(wash(20))]
  is_essential = each(false, true)
  result = if is_essential {
    Household { essential: appliances, charge_wh: 1000 }.plan()
  } else {
    Household { optional: appliances, charge_wh: 1000 }.plan()
  }

  shed = Schedule {
    outcome: :dropped(:kept_for_higher_rank),
    slots: [Use.shed(:kept_for_higher_rank)] + List.filled(3, Use.shed(:battery_too_low)),
  }

  expect result.essential + result.optional == [shed, carried_on()]
  expect charges(result) == [900, 600, 600, 600]
  expect kept(result) == if is_essential { [900, 600, 600, 600] } else { [0, 0, 0, 0] }
}

test "cycles that are under way keep their order among themselves" {
  after = Household { optional: [:cycle(wash(20)), :cycle(dishwasher())], charge_wh: 1000 }.plan()
  expect after.optional[0] == carried_on()
  expect after.optional[1].outcome == :dropped(:kept_for_higher_rank)
  expect after.optional[1].slots == [:shed(:kept_for_higher_rank), :off, :off, :off]
  expect charges(after) == [900, 600, 600, 600]

  before = Household { optional: [:cycle(dishwasher()), :cycle(wash(20))], charge_wh: 1000 }.plan()
  expect before.optional[0] == as_wanted([:on(600), :off, :off, :off])
  expect before.optional[1].outcome == :dropped(:battery_too_low)
  expect charges(before) == [700, 700, 700, 700]
}

test "if what's left can't be carried, it's dropped and not moved" {
  result = Household { optional: [steady(100, cut()), :cycle(wash(20))], charge_wh: 800 }.plan()
  expect result.optional[0] == as_wanted(List.filled(4, Use.on(100)))
  expect result.optional[1].outcome == :dropped(:battery_too_low)
  expect result.optional[1].slots == [:shed(:battery_too_low), :shed(:battery_too_low), :off, :off]
  expect charges(result) == [750, 700, 650, 600]
}

test "an optional wash runs beside an essential load, and nothing is kept for it" {
  result = Household { essential: [steady(120, cut())], optional: [:cycle(wash(20))] }.plan()
  expect result.essential[0].outcome == :as_wanted
  expect result.optional == [carried_on()]
  expect charges(result) == [2400, 2040, 1980, 1920]
  expect kept(result) == [680, 620, 560, 0]
}

test "an optional wash never takes what an essential load needs, even once it's under way" {
  // Either charge would carry the wash alone.
  (charge_wh, reason) = each((1000, Reason.battery_too_low), (1100, Reason.kept_for_essentials))
  result =
    Household { essential: [steady(120, cut())], optional: [:cycle(wash(20))], charge_wh }.plan()
  expect result.essential == [as_wanted(List.filled(4, Use.on(120)))]
  expect result.optional[0].outcome == :dropped(reason)
  expect charges(result).map(left => charge_wh - left) == [60, 120, 180, 240]
}

test "nor does it take the remainder that's left to one that goes short" {
  result = Household {
    essential: [steady(1100, cut())],
    optional: [:cycle(wash(20))],
    charge_wh: 1000,
  }.plan()

  expect result.essential[0].outcome == :dropped(:battery_too_low)
  expect result.optional[0].outcome == :dropped(:kept_for_essentials)
  expect charges(result) == [1000, 1000, 1000, 1000]
}

test "a wash with nothing left is off, even if the battery is empty" {
  result = Household { optional: [:cycle(wash(1_000_000_000))], charge_wh: each(0, 2560) }.plan()
  expect result.optional == [as_wanted([:off, :off, :off, :off])]
}
