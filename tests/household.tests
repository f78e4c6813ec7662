// The household that the tests of whole plans share, and ways to read its plans. A test names just
// what's special about its case.

import /powercut { Plan, Request, plan }
import /src/battery { Battery }
import /src/cycle { Cycle, MinutesDone, Stage }
import /src/ranking { Appliance }
import /src/schedule { Schedule, Use }
import /src/steady { Steady }
import /src/timeline { MinutesGone, Period, Time }
import /src/units { Minutes, WattHours, Watts }

pub fn at(hour: Int, minute: Int = 0) -> Time { (hour * 60 + minute) * 60 }

pub fn between(start: Time, end: Time) -> Period { Period { start, end } }

pub fn hours(from: Int, to: Int) -> Period { between(at(from), at(to)) }

pub fn cut() -> Period { hours(18, 20) }

// Unless it's told otherwise, it plans in dark half hours from the start of the cut, with a full
// battery that has 2,060 Wh above its reserve.
pub data Household {
  start: Time = at(18),
  minutes_gone: MinutesGone = 0,
  slot_minutes: Minutes = 30,
  outages: List<Period> = [cut()],
  essential: List<Appliance> = [],
  optional: List<Appliance> = [],
  charge_wh: WattHours = 2560,
  max_discharge_w: Watts = 2400,
  solar_headroom_wh: WattHours = 0,
  solar_wh: List<WattHours> = [],
}

pub fn Household.request(self) -> Request {
  Request {
    start: @start,
    slot_minutes: @slot_minutes,
    solar_wh: @solar_wh,
    outages: @outages,
    battery: Battery {
      capacity_wh: 2560,
      reserve_wh: 500,
      charge_wh: @charge_wh,
      max_charge_w: 600,
      max_discharge_w: @max_discharge_w,
      solar_headroom_wh: @solar_headroom_wh,
    },
    essential: @essential,
    optional: @optional,
    minutes_gone: @minutes_gone,
  }
}

pub fn Household.plan(self) -> Plan { plan(@request()) }

pub fn steady(watts: Watts, wanted: Period) -> Appliance {
  :steady(Steady { watts, wanted: [wanted] })
}

// A cycle that draws the same power for an hour.
pub fn hour_long(watts: Watts, window: Period, preferred_start: Time) -> Appliance {
  :cycle(Cycle { stages: [Stage { watts, minutes: 60 }], window, preferred_start })
}

pub fn wash(minutes_done: MinutesDone) -> Cycle {
  Cycle {
    stages: [
      Stage { watts: 2000, minutes: 20 },
      Stage { watts: 200, minutes: 50 },
      Stage { watts: 600, minutes: 10 },
    ],
    window: hours(17, 23),
    preferred_start: at(17, 30),
    minutes_done,
  }
}

pub fn as_wanted(slots: [Use]) -> Schedule { Schedule { outcome: :as_wanted, slots } }

pub fn charges(result: Plan) -> List<Int> { result.slots.map(slot => Int(slot.battery_wh)) }

pub fn kept(result: Plan) -> List<Int> { result.slots.map(slot => Int(slot.kept_wh)) }
