import ./battery { Battery }
import ./hours { budget_for, hourly, small_battery }

// Two hours, which use 500 Wh and then 100. The arguments are in hours.
fn job(from: Int, preferred: Int, to: Int) -> Cycle {
  Cycle {
    stages: [Stage { watts: 500, minutes: 60 }, Stage { watts: 100, minutes: 60 }],
    window: Period { start: from * 3600, end: to * 3600 },
    preferred_start: preferred * 3600,
  }
}

// The battery is full. In the result, the cycle is on (#), shed (-) or off (.) in each hour.
fn placed(
  cycle: Cycle,
  hours: Str,
  usable_wh: Int = 600,
  max_discharge_w: Watts = 800,
) -> (Text, Outcome) {
  full_wh = small_battery.reserve_wh + usable_wh
  battery = Battery { ..small_battery, capacity_wh: full_wh, charge_wh: full_wh, max_discharge_w }
  var budget = budget_for(battery, hours)
  schedule = cycle.place(edit budget, hourly)
  (schedule.slots.map(symbol).join(""), schedule.outcome)
}

table symbol(use: Use) -> Text {
  :on(_)   => "#"
  :shed(_) => "-"
  :off     => "."
}

test "a cycle starts when it's preferred if no cut is in the way" {
  expect placed(job(0, 2, 6), "x....x") == ("..##..", :as_wanted)
}

test "a cycle moves to the nearest time that's clear of cuts, or the earlier of two" {
  expect placed(job(0, 3, 7), "..xx...") == ("....##.", :moved(:spares_battery))
  expect placed(job(0, 2, 7), "..xx...") == ("##.....", :moved(:spares_battery))
}

test "a cycle that had to move says what was in its way" {
  expect placed(job(0, 0, 4), "xx..", usable_wh: 599) == ("..##", :moved(:battery_too_low))
  expect placed(job(0, 0, 4), "xx..", max_discharge_w: 499) == ("..##", :moved(:over_power_limit))
  expect placed(job(0, 3, 4), ".....") == ("..##.", :moved(:outside_window))
}

test "in a long cut, the heavy stage goes where the sun is" {
  expect placed(job(0, 0, 6), "xxxsxx") == ("...##.", :moved(:spares_battery))
}

test "the grid is preferred even to a sunny cut" {
  expect placed(job(0, 0, 4), "ss..") == ("..##", :moved(:spares_battery))
}

test "one watt-hour short of finishing, a cycle doesn't start" {
  expect placed(job(0, 1, 4), "xxxx") == (".##.", :as_wanted)
  expect placed(job(0, 1, 4), "xxxx", usable_wh: 599) == (".--.", :dropped(:battery_too_low))
}

test "a cycle that can't finish inside its window or the plan is left out" {
  expect placed(each(job(1, 1, 2), job(3, 3, 9), job(9000, 9000, 9999)), "....")
    == ("....", :dropped(:outside_window))
}

test "a cycle starts on a boundary, and may finish partway through a slot" {
  cycle = Cycle {
    stages: [Stage { watts: 100, minutes: 70 }],
    window: Period { start: 1, end: 3600 + 70 * 60 },
    preferred_start: 3000,
  }

  expect placed(cycle, "....") == (".##.", :as_wanted)
}

test "a slot is planned at the highest power of its stages" {
  stages: List<Stage> = [
    Stage { watts: 2000, minutes: 20 },
    Stage { watts: 200, minutes: 25 },
    Stage { watts: 0, minutes: 29 },
    Stage { watts: 500, minutes: 2 },
  ]

  timeline = Timeline { origin: 0, slot_minutes: 15 }
  cycle = Cycle { ..job(0, 0, 9), stages }
  expect cycle.watts_by_slot(cycle.timing(timeline), timeline) == [2000, 2000, 200, 0, 500, 500]
}
