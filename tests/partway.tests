// Whole plans that are made partway through a slot.

import /powercut { Plan, Request, plan }
import /src/battery { Battery }
import /src/cycle { Cycle, MinutesDone, Stage }
import /src/quota { Quota, QuotaMinutes }
import /src/ranking { Appliance }
import /src/schedule { Schedule, Use }
import /src/steady { Steady }
import /src/timeline { MinutesGone, Period, Time }
import /src/units { WattHours, Watts }

fn at(hour: Int, minute: Int = 0) -> Time { (hour * 60 + minute) * 60 }

fn between(start: Time, end: Time) -> Period { Period { start, end } }

fn cut() -> Period { between(at(18), at(20)) }

fn steady(watts: Watts, wanted: Period) -> Appliance { :steady(Steady { watts, wanted: [wanted] }) }

fn dinner(window: Period, preferred_start: Time) -> Appliance {
  :cycle(Cycle { stages: [Stage { watts: 1500, minutes: 60 }], window, preferred_start })
}

fn wash(minutes_done: MinutesDone) -> Cycle {
  Cycle {
    stages: [
      Stage { watts: 2000, minutes: 20 },
      Stage { watts: 200, minutes: 50 },
      Stage { watts: 600, minutes: 10 },
    ],
    window: between(at(18), at(19, 30)),
    preferred_start: at(18),
    minutes_done,
  }
}

fn geyser(minutes: QuotaMinutes, window: Period) -> Appliance {
  :quota(Quota { watts: 3000, minutes, window })
}

// The slots are half hours.
fn plan_at(
  start: Time,
  minutes_gone: MinutesGone,
  optional: [Appliance] = [],
  essential: [Appliance] = [],
  outages: [Period] = [cut()],
  charge_wh: WattHours = 2560,
  solar_headroom_wh: WattHours = 0,
  solar_wh: [WattHours] = [],
) -> Plan {
  battery = Battery {
    capacity_wh: 2560,
    reserve_wh: 500,
    charge_wh,
    max_charge_w: 600,
    max_discharge_w: 2400,
    solar_headroom_wh,
  }

  slot_minutes = 30
  plan(Request {
    start,
    slot_minutes,
    solar_wh,
    outages,
    battery,
    essential,
    optional,
    minutes_gone,
  })
}

fn as_wanted(slots: [Use]) -> Schedule { Schedule { outcome: :as_wanted, slots } }

fn Plan.charges(self) -> List<Int> { @slots.map(slot => Int(slot.battery_wh)) }

test "a minute into the last slot before a cut, the fridge is on and the grid charges" {
  result = plan_at(at(17, 30), 1, essential: [steady(120, between(at(17), at(20)))], charge_wh: 510)
  expect result.essential[0].outcome == :as_wanted
  expect result.charges() == [800, 740, 680, 620, 560]

  first = result.slots[0]
  expect first.start == at(17, 31) and not first.is_cut
  expect (first.load_wh, first.charged_wh, first.grid_wh) == (58, 290, 348)
}

test "the charging for a dinner goes on" {
  essential = [dinner(cut(), at(18, 30))]
  result = plan_at(at(17), 10, essential: essential, charge_wh: 1660, solar_headroom_wh: 1000)
  expect result.essential[0].outcome == :as_wanted
  expect result.charges() == [1700, 2000, 2000, 1250, 500, 500]
}

test "a wash that began a minute ago carries on" {
  result = plan_at(at(18), 1, [:cycle(wash(1))], charge_wh: 1867)
  expect result.optional == [as_wanted([:on(2000), :on(200), :on(600), :off])]
  expect result.charges() == [900, 800, 500, 500]
}

test "a dinner still fits its window, and the television doesn't get its energy" {
  long_cut = between(at(18), at(22))
  essential = [dinner(between(at(20), at(21)), at(20))]
  result = plan_at(at(18), 7, [steady(400, long_cut)], essential, [long_cut], 2513)
  expect result.essential[0].outcome == :as_wanted
  expect result.optional[0].slots
    == List.filled(2, Use.on(400))
      + List.filled(3, Use.shed(:kept_for_essentials))
      + List.filled(3, Use.shed(:battery_too_low))
  expect result.charges() == [2359, 2159, 2159, 2159, 1409, 659, 659, 659]
}

test "a geyser gets the last minutes of its window" {
  result = plan_at(at(16, 30), 5, [geyser(25, between(at(12), at(17)))], outages: [])
  expect result.optional == [as_wanted([:on(3000)])]
  expect result.slots.map(slot => slot.load_wh) == [1250]
}

test "a stage that's over isn't planned again, though it was in this slot" {
  result = plan_at(at(18), 25, [:cycle(wash(25))], charge_wh: 1216)
  expect result.optional == [as_wanted([:on(200), :on(200), :on(600), :off])]
  expect result.charges() == [1199, 1099, 799, 799]
}

test "what's left of a wash is laid out from now, and the plan ends with it" {
  (minutes_done, slots) = each(
    (10, [Use.on(2000), :on(200), :on(600)][..]),
    (9, [Use.on(2000), :on(2000), :on(600), :on(600)][..]),
    (80, List<Use>()[..]),
  )

  expect plan_at(at(18), 20, [:cycle(wash(minutes_done))], outages: []).optional
    == [as_wanted(slots)]
}

test "an oven isn't stopped for a cut that it finishes before" {
  oven = Cycle { ..wash(58), stages: [Stage { watts: 3000, minutes: 60 }] }
  expect plan_at(at(17, 30), 18, [:cycle(oven)]).optional
    == [as_wanted([:on(3000), :off, :off, :off, :off])]
}

test "a wash can't start on the boundary that has passed" {
  job = Cycle { ..wash(0), window: between(at(12), at(14)), preferred_start: at(12) }
  expect plan_at(at(12), 1, [:cycle(job)], outages: []).optional[0]
    == Schedule { outcome: :moved(:outside_window), slots: [:off, :on(2000), :on(200), :on(600)] }
}

fn geyser_at_16_35(minutes: QuotaMinutes, window: Period) -> Schedule {
  plan_at(at(16, 30), 5, [geyser(minutes, window)], outages: []).optional[0]
}

test "the minutes that have gone don't count toward a quota" {
  expect geyser_at_16_35(26, between(at(12), at(17)))
    == Schedule { outcome: :shortened(:outside_window), slots: [:on(3000)] }
}

test "a quota has the first slot if the rest of it is in the window, and more until it has enough" {
  expect geyser_at_16_35(25, between(at(16, 35), at(18))) == as_wanted([:on(3000), :off, :off])
  expect geyser_at_16_35(26, between(at(16, 35), at(18))) == as_wanted([:on(3000), :on(3000), :off])
  expect geyser_at_16_35(25, between(at(16, 36), at(18))) == as_wanted([:off, :on(3000), :off])
}

fn noon_hour() -> Period { between(at(12), at(13)) }

test "a pump stays in the sunniest slot, though little of its sun is left" {
  pump = Quota { watts: 1000, minutes: 10, window: noon_hour() }
  result = plan_at(at(12), 20, [:quota(pump)], outages: [], solar_wh: [500, 400])
  expect result.optional == [as_wanted([:on(1000), :off])]

  first = result.slots[0]
  expect (first.load_wh, first.solar_used_wh, first.grid_wh) == (167, 166, 1)
}

fn solar_pump_at_12_20(minutes: QuotaMinutes, solar_wh: [WattHours]) -> Schedule {
  pump = Quota { watts: 1000, minutes, window: noon_hour(), off_battery: true }
  plan_at(at(12), 20, [:quota(pump)], outages: [noon_hour()], solar_wh: solar_wh).optional[0]
}

test "off the battery, it goes by the sun that's left, and sheds enough to make up its minutes" {
  shed = Use.shed(:spares_battery)
  expect solar_pump_at_12_20(10, [500, 400])
    == Schedule { outcome: :dropped(:spares_battery), slots: [shed, :off] }
  expect solar_pump_at_12_20(11, [500, 400]).slots == [shed, shed]
  expect solar_pump_at_12_20(10, [501, 400]) == as_wanted([:on(1000), :off])
}

test "a cut or a wanted period touches the first slot only if it isn't over by now" {
  (end, use, charge_wh) = each((at(20, 10), Use.off, 2560), (at(20, 11), Use.on(120), 2520))
  period = between(at(18), end)
  result = plan_at(at(20), 10, [steady(120, period)], outages: [period])
  expect result.slots.map(slot => slot.is_cut) == [use != :off]
  expect result.optional == [as_wanted([use])]
  expect result.charges() == [charge_wh]
}

test "the power limit holds in a slot's last minute" {
  result = plan_at(at(19, 30), 29, [steady(2400, cut())])
  expect result.optional == [as_wanted([:on(2400)])] and result.charges() == [2520]
  expect plan_at(at(19, 30), 29, [steady(2401, cut())]).optional[0].outcome
    == :dropped(:over_power_limit)
}
