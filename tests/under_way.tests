// Whole plans with a cycle that's under way.

import /powercut { Plan, Request, plan }
import /src/battery { Battery }
import /src/cycle { Cycle, MinutesDone, Stage }
import /src/ranking { Appliance }
import /src/reason { Reason }
import /src/schedule { Schedule, Use }
import /src/steady { Steady }
import /src/timeline { Period, Time }
import /src/units { WattHours, Watts }

fn at(hour: Int, minute: Int = 0) -> Time { (hour * 60 + minute) * 60 }

fn cut() -> Period { Period { start: at(18), end: at(20) } }

fn steady(watts: Watts) -> Appliance { :steady(Steady { watts, wanted: [cut()] }) }

fn wash(minutes_done: MinutesDone = 20) -> Cycle {
  Cycle {
    stages: [
      Stage { watts: 2000, minutes: 20 },
      Stage { watts: 200, minutes: 50 },
      Stage { watts: 600, minutes: 10 },
    ],
    window: Period { start: at(17), end: at(23) },
    preferred_start: at(17, 30),
    minutes_done,
  }
}

fn dishwasher() -> Cycle {
  Cycle { ..wash(30), stages: [Stage { watts: 600, minutes: 60 }] }
}

// The plan starts with the cut, and its slots are half hours.
fn evening(essential: [Appliance], optional: [Appliance], charge_wh: WattHours = 2560) -> Request {
  battery = Battery {
    capacity_wh: 2560,
    reserve_wh: 500,
    charge_wh,
    max_charge_w: 600,
    max_discharge_w: 2400,
  }

  Request {
    start: at(18),
    slot_minutes: 30,
    solar_wh: [],
    outages: [cut()],
    battery,
    essential,
    optional,
  }
}

fn with_no_cut(job: Cycle) -> Schedule {
  result = plan(Request { ..evening([], [:cycle(job)]), outages: [] })
  expect result.slots.size == result.optional[0].slots.size
  result.optional[0]
}

fn as_wanted(slots: [Use]) -> Schedule { Schedule { outcome: :as_wanted, slots } }

fn carried_on() -> Schedule { as_wanted([:on(200), :on(600), :off, :off]) }

fn Plan.charges(self) -> List<Int> { @slots.map(slot => Int(slot.battery_wh)) }

fn Plan.kept(self) -> List<Int> { @slots.map(slot => Int(slot.kept_wh)) }

test "what's left of a wash is laid out from the start, and the plan ends with it" {
  expect with_no_cut(wash(10)) == as_wanted([:on(2000), :on(200), :on(600)])
  expect with_no_cut(wash(20)) == as_wanted([:on(200), :on(600)])
  expect with_no_cut(wash(79)) == as_wanted([:on(600)])
  expect with_no_cut(wash(each(80, 500))) == as_wanted([])
}

test "a wash that's under way carries on through a cut" {
  result = plan(evening([], [:cycle(wash())]))
  expect result.optional == [carried_on()]
  expect result.charges() == [2460, 2160, 2160, 2160]
}

test "a wash that hasn't started waits for the grid" {
  result = plan(evening([], [:cycle(wash(0))]))
  expect result.slots.size == 7
  expect result.optional[0].outcome == :moved(:outside_window)
  expect result.optional[0].slots == [:off, :off, :off, :off, :on(2000), :on(200), :on(600)]
}

test "once it's under way, its window and preferred start no longer count" {
  job = each(
    Cycle { ..wash(), window: Period { start: at(16), end: at(17, 30) } },
    Cycle { ..wash(), window: Period { start: at(21), end: at(23) } },
    Cycle { ..wash(), preferred_start: at(21) },
  )

  expect plan(evening([], [:cycle(job)])) == plan(evening([], [:cycle(wash())]))
}

test "it outranks a load that's listed before it, whose schedule still comes first" {
  appliances = [steady(300), :cycle(wash())]
  is_essential = each(false, true)
  result =
    plan(if is_essential { evening(appliances, [], 1000) } else { evening([], appliances, 1000) })

  shed = Schedule {
    outcome: :dropped(:kept_for_higher_rank),
    slots: [Use.shed(:kept_for_higher_rank)] + List.filled(3, Use.shed(:battery_too_low)),
  }

  expect result.essential + result.optional == [shed, carried_on()]
  expect result.charges() == [900, 600, 600, 600]
  expect result.kept() == if is_essential { [900, 600, 600, 600] } else { [0, 0, 0, 0] }
}

test "cycles that are under way keep their order among themselves" {
  after = plan(evening([], [:cycle(wash()), :cycle(dishwasher())], 1000))
  expect after.optional[0] == carried_on()
  expect after.optional[1].outcome == :dropped(:kept_for_higher_rank)
  expect after.optional[1].slots == [:shed(:kept_for_higher_rank), :off, :off, :off]
  expect after.charges() == [900, 600, 600, 600]

  before = plan(evening([], [:cycle(dishwasher()), :cycle(wash())], 1000))
  expect before.optional[0] == as_wanted([:on(600), :off, :off, :off])
  expect before.optional[1].outcome == :dropped(:battery_too_low)
  expect before.charges() == [700, 700, 700, 700]
}

test "if what's left can't be carried, it's dropped and not moved" {
  result = plan(evening([], [steady(100), :cycle(wash())], 800))
  expect result.optional[0] == as_wanted(List.filled(4, Use.on(100)))
  expect result.optional[1].outcome == :dropped(:battery_too_low)
  expect result.optional[1].slots == [:shed(:battery_too_low), :shed(:battery_too_low), :off, :off]
  expect result.charges() == [750, 700, 650, 600]
}

test "an optional wash runs beside an essential load, and nothing is kept for it" {
  result = plan(evening([steady(120)], [:cycle(wash())]))
  expect result.essential[0].outcome == :as_wanted
  expect result.optional == [carried_on()]
  expect result.charges() == [2400, 2040, 1980, 1920]
  expect result.kept() == [680, 620, 560, 0]
}

test "an optional wash never takes what an essential load needs, even once it's under way" {
  // Either charge would carry the wash alone.
  (charge_wh, reason) = each((1000, Reason.battery_too_low), (1100, Reason.kept_for_essentials))
  result = plan(evening([steady(120)], [:cycle(wash())], charge_wh))
  expect result.essential == [as_wanted(List.filled(4, Use.on(120)))]
  expect result.optional[0].outcome == :dropped(reason)
  expect result.charges().map(left => charge_wh - left) == [60, 120, 180, 240]
}

test "nor does it take the remainder that's left to one that goes short" {
  result = plan(evening([steady(1100)], [:cycle(wash())], 1000))
  expect result.essential[0].outcome == :dropped(:battery_too_low)
  expect result.optional[0].outcome == :dropped(:kept_for_essentials)
  expect result.charges() == [1000, 1000, 1000, 1000]
}

test "a wash with nothing left is off, even if the battery is empty" {
  result = plan(evening([], [:cycle(wash(1_000_000_000))], each(0, 2560)))
  expect result.optional == [as_wanted([:off, :off, :off, :off])]
}
