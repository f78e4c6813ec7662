// Budgets for the tests of the planner's parts, written with one character for each hour.

import ./battery { Battery, Conditions }
import ./budget { Budget }
import ./timeline { Timeline }
import ./units { WattHours }

pub const hourly = Timeline { origin: 0, slot_minutes: 60 }

// It's half full, with 400 Wh above its reserve.
pub const small_battery = Battery {
  capacity_wh: 1000,
  reserve_wh: 100,
  charge_wh: 500,
  max_charge_w: 300,
  max_discharge_w: 800,
}

// A dark hour has the grid (.) or is cut (x). So does a sunny one (g or s), which gets `sun_wh`.
pub fn budget_for(battery: Battery, hours: Str, sun_wh: WattHours = 500) -> Budget {
  slots = hours.bytes.map(hour => Conditions {
    minutes: 60,
    is_cut: hour is 'x' | 's',
    solar_wh: if hour is 'g' | 's' { sun_wh } else { 0 },
  })

  Budget.new(battery, slots)
}
