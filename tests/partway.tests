// Whole plans that are made partway through a slot.

import /src/cycle { Cycle, Stage }
import /src/quota { Quota, QuotaMinutes }
import /src/ranking { Appliance }
import /src/schedule { Schedule, Use }
import /src/timeline { Period }
import /src/units { WattHours }
import ./household {
  Household, as_wanted, at, between, charges, cut, hour_long, hours, steady, wash,
}

fn geyser(minutes: QuotaMinutes, window: Period) -> Appliance {
  :quota(Quota { watts: 3000, minutes, window })
}

test "a minute into the last slot before a cut, the fridge is on and the grid charges" {
  result = Household {
    start: at(17, 30),
    minutes_gone: 1,
    essential: [steady(120, hours(17, 20))],
    charge_wh: 510,
  }.plan()

  expect result.essential[0].outcome == :as_wanted
  expect charges(result) == [800, 740, 680, 620, 560]

  first = result.slots[0]
  expect first.start == at(17, 31) and not first.is_cut
  expect (first.load_wh, first.charged_wh, first.grid_wh) == (58, 290, 348)
}

test "the charging for a dinner goes on" {
  essential = [hour_long(1500, cut(), at(18, 30))]
  result = Household {
    start: at(17),
    minutes_gone: 10,
    essential,
    charge_wh: 1660,
    solar_headroom_wh: 1000,
  }.plan()

  expect result.essential[0].outcome == :as_wanted
  expect charges(result) == [1700, 2000, 2000, 1250, 500, 500]
}

test "a wash that began a minute ago carries on" {
  result = Household {
    start: at(18),
    minutes_gone: 1,
    optional: [:cycle(wash(1))],
    charge_wh: 1867,
  }.plan()

  expect result.optional == [as_wanted([:on(2000), :on(200), :on(600), :off])]
  expect charges(result) == [900, 800, 500, 500]
}

test "a dinner still fits its window, and the television doesn't get its energy" {
  long_cut = hours(18, 22)
  essential = [hour_long(1500, hours(20, 21), at(20))]
  result = Household {
    start: at(18),
    minutes_gone: 7,
    outages: [long_cut],
    essential,
    optional: [steady(400, long_cut)],
    charge_wh: 2513,
  }.plan()

  expect result.essential[0].outcome == :as_wanted
  expect result.optional[0].slots
    == List.filled(2, Use.on(400))
      + List.filled(3, Use.shed(:kept_for_essentials))
      + List.filled(3, Use.shed(:battery_too_low))
  expect charges(result) == [2359, 2159, 2159, 2159, 1409, 659, 659, 659]
}

test "a geyser gets the last minutes of its window" {
  result = Household {
    start: at(16, 30),
    minutes_gone: 5,
    outages: [],
    optional: [geyser(25, hours(12, 17))],
  }.plan()

  expect result.optional == [as_wanted([:on(3000)])]
  expect result.slots.map(slot => slot.load_wh) == [1250]
}

test "a stage that's over isn't planned again, though it was in this slot" {
  result = Household {
    start: at(18),
    minutes_gone: 25,
    optional: [:cycle(wash(25))],
    charge_wh: 1216,
  }.plan()

  expect result.optional == [as_wanted([:on(200), :on(200), :on(600), :off])]
  expect charges(result) == [1199, 1099, 799, 799]
}

test "what's left of a wash is laid out from now, and the plan ends with it" {
  (minutes_done, slots) = each(
    (10, [Use.on(2000), :on(200), :on(600)][..]),
    (9, [Use.on(2000), :on(2000), :on(600), :on(600)][..]),
    (80, List<Use>()[..]),
  )

  optional = [Appliance.cycle(wash(minutes_done))]
  result = Household { start: at(18), minutes_gone: 20, outages: [], optional }.plan()
  expect result.optional == [as_wanted(slots)]
}

test "an oven isn't stopped for a cut that it finishes before" {
  oven = Cycle { ..wash(58), stages: [Stage { watts: 3000, minutes: 60 }] }
  result = Household { start: at(17, 30), minutes_gone: 18, optional: [:cycle(oven)] }.plan()
  expect result.optional == [as_wanted([:on(3000), :off, :off, :off, :off])]
}

test "a wash can't start on the boundary that has passed" {
  job = Cycle { ..wash(0), window: hours(12, 14), preferred_start: at(12) }
  result = Household { start: at(12), minutes_gone: 1, outages: [], optional: [:cycle(job)] }.plan()
  expect result.optional[0]
    == Schedule { outcome: :moved(:outside_window), slots: [:off, :on(2000), :on(200), :on(600)] }
}

fn geyser_at_16_35(minutes: QuotaMinutes, window: Period) -> Schedule {
  optional = [geyser(minutes, window)]
  Household { start: at(16, 30), minutes_gone: 5, outages: [], optional }.plan().optional[0]
}

test "the minutes that have gone don't count toward a quota" {
  expect geyser_at_16_35(26, hours(12, 17))
    == Schedule { outcome: :shortened(:outside_window), slots: [:on(3000)] }
}

test "a quota has the first slot if the rest of it is in the window, and more until it has enough" {
  expect geyser_at_16_35(25, between(at(16, 35), at(18))) == as_wanted([:on(3000), :off, :off])
  expect geyser_at_16_35(26, between(at(16, 35), at(18))) == as_wanted([:on(3000), :on(3000), :off])
  expect geyser_at_16_35(25, between(at(16, 36), at(18))) == as_wanted([:off, :on(3000), :off])
}

fn noon_hour() -> Period { hours(12, 13) }

test "a pump stays in the sunniest slot, though little of its sun is left" {
  pump = Quota { watts: 1000, minutes: 10, window: noon_hour() }
  result = Household {
    start: at(12),
    minutes_gone: 20,
    outages: [],
    optional: [:quota(pump)],
    solar_wh: [500, 400],
  }.plan()

  expect result.optional == [as_wanted([:on(1000), :off])]

  first = result.slots[0]
  expect (first.load_wh, first.solar_used_wh, first.grid_wh) == (167, 166, 1)
}

fn solar_pump_at_12_20(minutes: QuotaMinutes, solar_wh: [WattHours]) -> Schedule {
  pump = Quota { watts: 1000, minutes, window: noon_hour(), off_battery: true }
  (outages, optional) = ([noon_hour()], [Appliance.quota(pump)])
  Household { start: at(12), minutes_gone: 20, outages, optional, solar_wh }.plan().optional[0]
}

test "off the battery, it goes by the sun that's left, and sheds enough to make up its minutes" {
  shed = Use.shed(:spares_battery)
  expect solar_pump_at_12_20(10, [500, 400])
    == Schedule { outcome: :dropped(:spares_battery), slots: [shed, :off] }
  expect solar_pump_at_12_20(11, [500, 400]).slots == [shed, shed]
  expect solar_pump_at_12_20(10, [501, 400]) == as_wanted([:on(1000), :off])
}

test "a cut or a wanted period touches the first slot only if it isn't over by now" {
  (end, use, charge_wh) = each((at(20, 10), Use.off, 2560), (at(20, 11), Use.on(120), 2520))
  period = between(at(18), end)
  result = Household {
    start: at(20),
    minutes_gone: 10,
    outages: [period],
    optional: [steady(120, period)],
  }.plan()

  expect result.slots.map(slot => slot.is_cut) == [use != :off]
  expect result.optional == [as_wanted([use])]
  expect charges(result) == [charge_wh]
}

test "the power limit holds in a slot's last minute" {
  result = Household { start: at(19, 30), minutes_gone: 29, optional: [steady(2400, cut())] }.plan()
  expect result.optional == [as_wanted([:on(2400)])] and charges(result) == [2520]

  over = Household { start: at(19, 30), minutes_gone: 29, optional: [steady(2401, cut())] }.plan()
  expect over.optional[0].outcome == :dropped(:over_power_limit)
}

test "in a slot's last minute, rounding can refuse a load that's under the power limit" {
  home = Household { start: at(19, 30), optional: [steady(2401, cut())], max_discharge_w: 2459 }
  whole = home.plan()
  expect whole.optional == [as_wanted([:on(2401)])] and charges(whole) == [1359]

  last_minute = Household { ..home, minutes_gone: 29 }.plan()
  expect last_minute.optional[0].outcome == :dropped(:over_power_limit)
  expect charges(last_minute) == [2560]
}

test "the power limit counts on the sun, in a whole slot or in what's left of one" {
  (minutes_gone, left_wh) = each((0, 1360), (20, 2160))
  short_cut = between(at(12), at(12, 30))
  home = Household {
    start: at(12),
    minutes_gone,
    outages: [short_cut],
    optional: [steady(3000, short_cut)],
  }

  sunny = Household { ..home, solar_wh: [300] }.plan()
  expect sunny.optional == [as_wanted([:on(3000)])] and charges(sunny) == [left_wh]

  dimmer = Household { ..home, solar_wh: [299] }.plan()
  expect dimmer.optional[0].outcome == :dropped(:over_power_limit) and charges(dimmer) == [2560]
}

test "an outage that ended between the start and now gives the plan a slot, with the grid" {
  outages = [between(at(18), at(20, 5))]
  result = Household { start: at(20), minutes_gone: 10, outages, charge_wh: 1000 }.plan()
  expect charges(result) == [1200]

  first = result.slots[0]
  expect first.start == at(20, 10) and not first.is_cut
  expect first.grid_wh == 200 and first.battery_action == :topping_up
}

test "partway through a slot, a cycle under way outranks a quota that's listed before it" {
  heater = Quota { watts: 600, minutes: 50, window: hours(18, 19) }
  optional = [Appliance.quota(heater), :cycle(wash(30))]
  result = Household { start: at(18), minutes_gone: 10, optional, charge_wh: 1300 }.plan()
  expect result.optional[0].outcome == :shortened(:battery_too_low)
  expect result.optional[0].slots == [:on(600), :shed(:battery_too_low), :off, :off]
  expect result.optional[1] == as_wanted([:on(200), :on(600), :off, :off])
  expect charges(result) == [1033, 733, 733, 733]
}
