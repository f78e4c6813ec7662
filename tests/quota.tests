// Whole plans with quotas in them.

import /powercut { Plan }
import /src/quota { Quota, QuotaMinutes }
import /src/ranking { Appliance }
import /src/schedule { Schedule, Use }
import /src/timeline { Period }
import /src/units { WattHours }
import ./household { Household, as_wanted, at, between, charges, hours, kept, steady }

fn half_past(from: Int, to: Int) -> Period { between(at(from, 30), at(to, 30)) }

fn pump(minutes: QuotaMinutes, window: Period) -> Appliance {
  :quota(Quota { watts: 700, minutes, window })
}

// The plan starts at 12:00, and its slots are hours.
fn from_noon(
  outages: [Period],
  essential: [Appliance],
  optional: [Appliance],
  charge_wh: WattHours = 2560,
  solar_wh: [WattHours] = [],
) -> Plan {
  Household {
    start: at(12),
    slot_minutes: 60,
    outages,
    essential,
    optional,
    charge_wh,
    solar_wh,
  }.plan()
}

test "a geyser gets its hours on both sides of a cut" {
  geyser = Quota { watts: 3000, minutes: 150, window: hours(12, 18) }
  result = from_noon([hours(13, 15)], [], [:quota(geyser)])
  expect result.optional[0].outcome == :as_wanted
  expect result.optional[0].slots == [:on(3000), :off, :off, :on(3000), :on(3000), :off]
  expect charges(result) == List.filled(6, 2560)
}

test "a quota takes the grid first, then the most free sun, then the earlier slot" {
  result = from_noon(
    [hours(14, 15)],
    [steady(300, hours(13, 14))],
    [pump(120, hours(12, 18))],
    solar_wh: [400, 900, 1500, 700, 800, 1000],
  )

  expect result.optional[0].outcome == :as_wanted
  expect result.optional[0].slots == [:off, :off, :off, :on(700), :on(700), :off]
}

fn brightening_cut(minutes: QuotaMinutes) -> Plan {
  from_noon([hours(13, 17)], [], [pump(minutes, hours(12, 17))], 1400, [0, 0, 100, 300, 400])
}

test "in a cut, a quota takes the sunniest slots" {
  result = brightening_cut(180)
  expect result.optional[0].outcome == :as_wanted
  expect result.optional[0].slots == [:on(700), :off, :off, :on(700), :on(700)]
  expect charges(result) == [2000, 2000, 2100, 1700, 1400]
}

test "the battery is too low for a slot whose energy the quota's own later slots need" {
  result = brightening_cut(300)
  expect result.optional[0].outcome == :shortened(:battery_too_low)
  expect result.optional[0].slots
    == [:on(700), :shed(:battery_too_low), :on(700), :on(700), :on(700)]
  expect charges(result) == [2000, 2000, 1400, 1000, 700]
}

test "a quota sheds as many slots as it's short by, each for a steady load's reason" {
  cut = hours(12, 16)
  result = from_noon([cut], [steady(200, hours(14, 16))], [pump(180, cut)], 2000)
  expect result.essential[0].outcome == :as_wanted
  expect result.optional[0].outcome == :shortened(:kept_for_essentials)
  expect result.optional[0].slots
    == [:on(700), :shed(:kept_for_essentials), :shed(:battery_too_low), :off]
  expect charges(result) == [1300, 1300, 1100, 900]
  expect kept(result) == [900, 900, 700, 0]
}

test "no remainder is kept for an essential quota that goes short" {
  cut = hours(12, 15)
  result = from_noon([cut], [pump(120, cut)], [steady(100, cut)], 1500)
  expect result.essential[0].outcome == :shortened(:battery_too_low)
  expect result.essential[0].slots == [:on(700), :shed(:battery_too_low), :off]
  expect result.optional[0].outcome == :as_wanted
  expect charges(result) == [700, 600, 500]
  expect kept(result) == [0, 0, 0]
}

test "nothing is kept for an essential quota that's dropped" {
  cut = hours(12, 15)
  result = from_noon([cut], [pump(120, cut)], [steady(100, cut)], 1100)
  expect result.essential[0].outcome == :dropped(:battery_too_low)
  expect result.essential[0].slots == [:shed(:battery_too_low), :shed(:battery_too_low), :off]
  expect result.optional[0].outcome == :as_wanted
  expect charges(result) == [1000, 900, 800]
  expect kept(result) == [0, 0, 0]
}

fn sunny_cut(quota: Quota) -> Plan {
  from_noon([hours(12, 15)], [], [:quota(quota)], solar_wh: [0, 700, 699])
}

test "a quota that's off the battery doesn't take even a watt-hour from it" {
  result = sunny_cut(Quota { watts: 700, minutes: 180, window: hours(12, 16), off_battery: true })
  expect result.optional[0].outcome == :shortened(:spares_battery)
  expect result.optional[0].slots == [:off, :on(700), :shed(:spares_battery), :on(700)]
  expect charges(result) == List.filled(4, 2560)
}

test "a quota may use the battery unless it's told not to" {
  result = sunny_cut(Quota { watts: 700, minutes: 180, window: hours(12, 16) })
  expect result.optional[0].outcome == :as_wanted
  expect result.optional[0].slots == [:off, :on(700), :on(700), :on(700)]
  expect charges(result) == [2560, 2560, 2559, 2560]
}

test "even off the battery, a quota leaves the sun that has to be stored for an essential one" {
  solar_pump = Quota { watts: 700, minutes: 60, window: hours(12, 13), off_battery: true }
  result = from_noon([hours(12, 14)], [pump(60, hours(13, 14))], [:quota(solar_pump)], 600, [700])
  expect result.essential[0].outcome == :as_wanted
  expect result.optional[0].outcome == :dropped(:kept_for_essentials)
  expect kept(result) == [1200, 0]
}

test "off the battery, a quota may still take the sun from a lower rank, which then drains it" {
  cut = between(at(12), at(12, 30))
  home = Household { start: at(12), outages: [cut], optional: [steady(700, cut)], solar_wh: [350] }
  alone = home.plan()
  expect alone.optional == [as_wanted([:on(700)])] and charges(alone) == [2560]

  solar_pump = Quota { watts: 700, minutes: 30, window: cut, off_battery: true }
  result = Household { ..home, optional: [:quota(solar_pump), steady(700, cut)] }.plan()
  expect result.optional == List.filled(2, as_wanted([:on(700)])) and charges(result) == [2210]
}

test "only the slots that lie wholly inside the window are allowed" {
  expect from_noon([], [], [pump(180, half_past(12, 15))]).optional[0]
    == Schedule { outcome: :shortened(:outside_window), slots: [:off, :on(700), :on(700)] }
}

test "a quota of no minutes is as wanted, and the plan still goes on for it" {
  expect from_noon([], [], [pump(0, half_past(12, 15))]).optional[0]
    == Schedule { outcome: :as_wanted, slots: [:off, :off, :off] }
}

test "a window that holds no slot, or is over, doesn't lengthen the plan" {
  window = each(half_past(12, 13), hours(15, 15), hours(8, 11))
  result = from_noon([], [], [pump(180, window), pump(0, window)])
  expect result.slots.is_empty()
  expect result.optional.map(schedule => schedule.outcome)
    == [:dropped(:outside_window), :as_wanted]
}

test "a quota's window may end 366 days after the start" {
  result = from_noon([], [], [pump(60, hours(12, 12 + 366 * 24))])
  expect result.slots.size == 8784
  expect result.optional[0].slots == [Use.on(700)] + List.filled(8783, Use.off)
}
