// The battery's limits, and what they allow in one slot.

import ./units { Minutes, WattHours, Watts, energy_allowed, energy_used }

pub data Battery {
  capacity_wh: WattHours,
  // The plan never discharges below this.
  reserve_wh: WattHours,
  // The charge that was measured just now. It may be below the reserve.
  charge_wh: WattHours,
  max_charge_w: Watts,
  max_discharge_w: Watts,
  // Room that the grid leaves for the sun to fill, unless a cut or the reserve needs it. With 0,
  // the battery is kept as full as it can be.
  solar_headroom_wh: WattHours = 0,
} where reserve_wh <= capacity_wh, charge_wh <= capacity_wh

// All that the battery faces in one slot, or in what remains of the first.
pub data Conditions {
  minutes: Minutes,
  is_cut: Bool,
  solar_wh: WattHours,
  load_w: Size = 0,
  // The charge that has to be left at the slot's end for essential loads.
  kept_wh: Size = 0,
}

pub fn Conditions.plus(self, watts: Watts) -> Conditions {
  Conditions { ..self, load_w: @load_w + watts }
}

// Whether this is `before` with `watts` more load, and no other change.
pub spec fn Conditions.adds_to(self, before: Conditions, watts: Int) -> Bool {
  @load_w == before.load_w + watts and self == Conditions { ..before, load_w: @load_w }
}

// The most that the charge can rise in the slot. If it's negative, the loads drain that much.
pub fn Battery.best_gain(self, slot: Conditions) -> Int {
  limit = energy_allowed(@max_charge_w, slot.minutes)
  if not slot.is_cut { return limit }
  min(limit, slot.solar_wh - energy_used(slot.load_w, slot.minutes))
}

// The most that the battery can hold after the slot.
pub fn Battery.most_after(self, slot: Conditions, before: Int) -> Int {
  min(before + @best_gain(slot), @capacity_wh)
}

// The least that the battery must hold before the slot, to carry its loads and end with `after`.
pub fn Battery.least_before(self, slot: Conditions, after: Int) -> Int {
  gain = @best_gain(slot)
  if gain < 0 { max(after, @reserve_wh) - gain } else { max(after - gain, 0) }
}
