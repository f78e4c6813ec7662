// What it means for the battery to last. Only claims use this. It works from the battery's limits
// alone, and calls none of the planner's code, so that a slip there can't change it too.

part proofs/outlook, proofs/alike

import ./battery { Battery, Conditions }
import ./reason { Reason }
import ./timeline { Timeline }
import ./units { Minutes }

// A slot's `Conditions`, with numbers that a proof can add to without limit.
pub spec data Demand { minutes: Minutes, is_cut: Bool, solar_wh: Int, load_w: Int, kept_wh: Int }

pub spec fn demand_of(slot: Conditions) -> Demand {
  Demand {
    minutes: slot.minutes,
    is_cut: slot.is_cut,
    solar_wh: slot.solar_wh,
    load_w: slot.load_w,
    kept_wh: slot.kept_wh,
  }
}

// What goes into the battery in the slot if it charges flat out. It's negative if it has to give.
pub spec fn Demand.gain(self, battery: Battery) -> Int {
  limit = battery.max_charge_w * @minutes / 60
  spare = @solar_wh - (@load_w * @minutes).ceil_div(60)
  if @is_cut { min(limit, spare) } else { limit }
}

pub spec fn Demand.charge_after(self, battery: Battery, before: Int) -> Int {
  min(before + @gain(battery), battery.capacity_wh)
}

// The first limit that the slot breaks, if it begins with the charge `before`.
pub spec fn Demand.broken_limit(self, battery: Battery, before: Int) -> Reason? {
  (drain, after) = (-@gain(battery), @charge_after(battery, before))
  if drain * 60 > battery.max_discharge_w * @minutes { return :over_power_limit }
  if drain > 0 and after < battery.reserve_wh { return :battery_too_low }
  if after < @kept_wh { return :kept_for_essentials }
  none
}

// Whether a battery that holds `before` can carry the slot's loads, and end with at least `after`.
pub spec fn Demand.can_cross(self, battery: Battery, before: Int, after: Int) -> Bool {
  @broken_limit(battery, before) is none and @kept_wh <= after <= @charge_after(battery, before)
}

pub spec data Outlook { battery: Battery, slots: List<Demand> }

pub spec fn outlook_of(battery: Battery, slots: [Conditions]) -> Outlook {
  Outlook { battery, slots: slots.map(slot => demand_of(slot)) }
}

// The same, with a load that draws `watts` in the slots from `first` on.
pub spec fn Outlook.plus(self, first: Int, watts: [Int]) -> Outlook {
  slots = range_list(0, @slots.size)
    .map(at => Demand { ..@slots[at], load_w: @slots[at].load_w + (watts.get(at - first) else 0) })

  Outlook { ..self, slots }
}

// The same, with these charges to be left at the slots' ends.
pub spec fn Outlook.keeping(self, kept_wh: [Int]) -> Outlook {
  slots =
    range_list(0, @slots.size).map(at => Demand { ..@slots[at], kept_wh: kept_wh.get(at) else 0 })
  Outlook { ..self, slots }
}

// The most that the battery can hold after the first `count` slots.
pub spec fn Outlook.fullest(self, count: Int) -> Int {
  slot = @slots.get(count - 1) else return @battery.charge_wh
  slot.charge_after(@battery, @fullest(count - 1))
}

// The same, but the battery has to end each of these slots as full as it can be.
pub spec fn Outlook.keeping_all_in(self, is_short: [Bool]) -> Outlook {
  @keeping(range_list(0, is_short.size).map(at => if is_short[at] { @fullest(at + 1) } else { 0 }))
}

// The first limit that a slot breaks, even if the battery is as full as it can be by then.
pub spec fn Outlook.broken_limit(self, at: Int) -> Reason? {
  (try @slots.get(at)).broken_limit(@battery, @fullest(at))
}

// Whether a battery that holds `charge` as a slot begins can carry that slot and all the later
// ones.
pub spec fn Outlook.lasts_from(self, at: Int, charge: Int) -> Bool {
  decreases @slots.size - at

  slot = @slots.get(at) else return true
  slot.broken_limit(@battery, charge) is none
    and @lasts_from(at + 1, slot.charge_after(@battery, charge))
}

pub spec fn Outlook.lasts(self) -> Bool { @lasts_from(0, @battery.charge_wh) }

// Whether this charge at a slot's end is what has to be kept then, and enough for the later slots.
pub spec fn Outlook.is_enough_after(self, at: Int, charge: Int) -> Bool {
  slot = @slots.get(at) else return false
  charge >= slot.kept_wh and @lasts_from(at + 1, charge)
}

// Whether `least` is enough after the slot, as is any more, but no less is.
pub spec fn Outlook.is_least_after(self, at: Int, least: Int) -> Bool {
  0 <= least <= @battery.capacity_wh and every charge in 0..=@battery.capacity_wh {
    @is_enough_after(at, charge) == (charge >= least)
  }
}

// Whether a load leaves at least as much charge by starting at `first` as at `other`, at every
// boundary from when both would be over.
pub spec fn Outlook.leaves_as_much(self, watts: [Int], first: Int, other: Int) -> Bool {
  every count in max(first, other) + watts.size..=@slots.size {
    @plus(first, watts).fullest(count) >= @plus(other, watts).fullest(count)
  }
}

// How much more the battery has to give in a slot, with `watts` more load.
pub spec fn Outlook.extra_drain(self, at: Int, watts: Int) -> Int {
  slot = @slots.get(at) else return 0
  loaded = Demand { ..slot, load_w: slot.load_w + watts }
  max(-loaded.gain(@battery), 0) - max(-slot.gain(@battery), 0)
}

pub spec fn Outlook.is_cut(self, at: Int) -> Bool { @slots.get(at) is some(slot) and slot.is_cut }

// The energy that a load uses in a slot.
pub spec fn Outlook.energy(self, at: Int, watts: Int) -> Int {
  slot = @slots.get(at) else return 0
  (watts * slot.minutes).ceil_div(60)
}

// The sun that the slot's loads leave, up to the energy of a new one.
pub spec fn Outlook.free_sun(self, at: Int, watts: Int) -> Int {
  opaque

  slot = @slots.get(at) else return 0
  min(max(slot.solar_wh - @energy(at, slot.load_w), 0), @energy(at, watts))
}

// The free sun that the slot would have if none of it had gone.
pub spec fn Outlook.free_sun_if_whole(self, at: Int, watts: Int, timeline: Timeline) -> Int {
  opaque

  slot = @slots.get(at) else return 0
  forecast_wh = if at == 0 { Int(timeline.first_forecast_wh) } else { slot.solar_wh }
  spare = forecast_wh - (slot.load_w * timeline.slot_minutes).ceil_div(60)
  min(max(spare, 0), (watts * timeline.slot_minutes).ceil_div(60))
}

// How much more the battery has to give for a load, and how much of that load falls in cuts.
pub spec fn Outlook.strain(self, first: Int, watts: [Int]) -> (Int, Int) {
  offsets = range_list(0, watts.size)
  (
    offsets.sum(offset => @extra_drain(first + offset, watts[offset])),
    offsets.sum(offset => if @is_cut(first + offset) { watts[offset] } else { 0 }),
  )
}

// What stands in a new load's way in one of its slots. `loaded` is this outlook with that load.
pub spec fn Outlook.obstacle(self, loaded: Outlook, at: Int) -> Reason? {
  if loaded.broken_limit(at) is some(limit) { return limit }
  if @lasts_from(at + 1, loaded.fullest(at + 1)) { none } else { :kept_for_higher_rank }
}

// Whether the battery wouldn't last with the load, and the reason is the first obstacle in its way.
pub spec fn Outlook.refuses(self, first: Int, watts: [Int], reason: Reason) -> Bool {
  loaded = @plus(first, watts)
  not loaded.lasts() and any at in first..first + watts.size {
    @obstacle(loaded, at) == reason
      and every earlier in first..at { @obstacle(loaded, earlier) is none }
  }
}

// Whether this is the right answer to a new load, where none means that it can run.
pub spec fn Outlook.answers(self, first: Int, watts: [Int], refusal: Reason?) -> Bool {
  if refusal is some(reason) { @refuses(first, watts, reason) } else { @plus(first, watts).lasts() }
}
