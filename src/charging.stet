// Once the loads are settled, decides where each slot's energy comes from and when to charge.

part proofs/charging

import ./battery { Battery, Conditions }
import ./budget { Budget }
import ./outlook { Demand, Outlook, demand_of, lasts_in_two_parts }
import ./timeline { Timeline }
import ./units { Minutes, energy_allowed, energy_used }

// What the battery does in a slot, and why.
pub type BatteryAction =
  | idle
  | discharging
  | charging_from_solar
  // The grid charges it, since waiting any longer would leave too little for a cut.
  | charging_for_cut
  // The grid charges it, though no announced cut needs that yet.
  | topping_up

// One line of the timetable.
pub data Slot {
  // In seconds since 1970. The first slot starts now, so it may be shorter than the rest.
  start: Int,
  // Whether an outage covers any part of the slot.
  is_cut: Bool,
  // The power of the appliances that are on, and the energy that they use.
  load_w: Size,
  load_wh: Size,
  solar_used_wh: Size,
  // Sun that neither the loads nor the battery can take.
  solar_unused_wh: Size,
  grid_wh: Size,
  charged_wh: Size,
  discharged_wh: Size,
  // The expected charge at the slot's end.
  battery_wh: Size,
  // The charge that has to be left then for essential loads, which optional ones may not touch.
  kept_wh: Size,
  battery_action: BatteryAction,
}

// Supply equals use, and none of it comes from a grid that's off.
pub spec fn Slot.is_balanced(self, minutes: Minutes) -> Bool {
  @solar_used_wh + @grid_wh + @discharged_wh == @load_wh + @charged_wh
    and 0 <= @load_wh * 60 - @load_w * minutes < 60
    and (@grid_wh == 0 or not @is_cut)
}

// The charge moves from `before` by just what goes in or out, and breaks no limit.
pub spec fn Slot.respects(self, battery: Battery, minutes: Minutes, before: Int) -> Bool {
  @battery_wh == before + @charged_wh - @discharged_wh
    and @kept_wh <= @battery_wh <= battery.capacity_wh
    and (@discharged_wh == 0 or (@charged_wh == 0 and @battery_wh >= battery.reserve_wh))
    and @charged_wh * 60 <= battery.max_charge_w * minutes
    and @discharged_wh * 60 <= battery.max_discharge_w * minutes
}

// The charge after a slot. The battery takes what the sun spares, and the grid charges it only up
// to the headroom, the reserve or what's `needed` later.
spec fn right_charge(battery: Battery, demand: Demand, before: Int, needed: Int) -> Int {
  spare_solar = max(demand.solar_wh - (demand.load_w * demand.minutes).ceil_div(60), 0)
  target = max(battery.capacity_wh - battery.solar_headroom_wh, max(battery.reserve_wh, needed))
  min(demand.charge_after(battery, before), max(before + spare_solar, target))
}

// Whether the slot ends with the right charge, where just the outlook's loads and what it keeps
// decide what's needed.
pub spec fn is_charged_for(outlook: Outlook, slots: [Slot], at: Int) -> Bool {
  battery = outlook.battery
  0 <= at < min(slots.size, outlook.slots.size) and any needed in 0..=battery.capacity_wh {
    outlook.is_least_after(at, needed)
      and slots[at].battery_wh
        == right_charge(battery, outlook.slots[at], charge_before(battery, slots, at), needed)
  }
}

spec fn Slot.meets(self, demand: Demand) -> Bool {
  @is_cut == demand.is_cut
    and @load_w == demand.load_w
    and @kept_wh == demand.kept_wh
    and @solar_used_wh + @solar_unused_wh == demand.solar_wh
}

pub spec fn charge_before(battery: Battery, slots: [Slot], at: Int) -> Int {
  if at == 0 { battery.charge_wh } else { slots[at - 1].battery_wh }
}

// **"The battery wouldn't last" means that no way of charging would do.** If any timetable at all
// supplies an outlook's loads within the limits, the outlook lasts, and its `fullest` isn't beaten.
pub proof fn no_timetable_does_better(outlook: Outlook, rival: [Slot]) {
  require is_timetable_for(outlook, rival)

  claim outlook.lasts()
  claim every at, slot in rival { slot.battery_wh <= outlook.fullest(at + 1) }

  prove every at, slot in rival {
    slot.battery_wh <= outlook.fullest(at + 1) and outlook.broken_limit(at) is none
  }

  lasts_in_two_parts(outlook, rival.size)
}

spec fn is_timetable_for(outlook: Outlook, slots: [Slot]) -> Bool {
  slots.size == outlook.slots.size and every at, slot in slots {
    demand = outlook.slots[at]
    slot.meets(demand)
      and slot.is_balanced(demand.minutes)
      and slot.respects(outlook.battery, demand.minutes, charge_before(outlook.battery, slots, at))
  }
}

pub fn plan_charging(take budget: Budget, timeline: Timeline) -> List<Slot> {
  spec battery = old budget.battery
  spec conditions = old budget.slots
  spec outlook = (old budget).outlook()

  claim result.size == conditions.size
  claim every at, slot in result {
    slot.meets(demand_of(conditions[at]))
      and slot.start == timeline.span(at).0
      and slot.is_balanced(conditions[at].minutes)
      and slot.respects(battery, conditions[at].minutes, charge_before(battery, result, at))
  }

  claim every at in 0..result.size { is_charged_for(outlook, result, at) }

  budget.rewind()
  var slots = List<Slot>(), charge: Int = budget.battery.charge_wh
  slots.reserve(budget.slots.size)
  for next, faced in budget.slots {
    invariant slots.size == next and charge == charge_before(battery, slots, next)

    // The battery always holds what the later slots need, even when it leaves headroom.
    invariant budget.levels[next] <= charge <= battery.capacity_wh

    // Each slot so far was charged for the next level, which is the least that's enough.
    invariant every at, slot in slots {
      before = charge_before(battery, slots, at)
      slot.battery_wh == right_charge(battery, outlook.slots[at], before, budget.levels[at + 1])
    }

    needed = budget.levels[next + 1]
    planned = plan_slot(budget.battery, faced, timeline.start_of(next), charge, needed)
    charge = planned.battery_wh
    slots.push(planned)
  }

  slots
}

// The sun serves the loads first and then the battery, which has to end with at least `needed`.
fn plan_slot(
  battery: Battery,
  conditions: Conditions,
  start: Int,
  charge: Int,
  needed: Int,
) -> Slot {
  proved require demand_of(conditions).can_cross(battery, charge, needed)
  proved require max(charge, needed) <= battery.capacity_wh

  claim result.meets(demand_of(conditions))
    and result.start == start
    and result.battery_wh >= needed
  claim result.is_balanced(conditions.minutes)
  claim result.respects(battery, conditions.minutes, charge)
  claim result.battery_wh == right_charge(battery, demand_of(conditions), charge, needed)

  load_wh = energy_used(conditions.load_w, conditions.minutes)
  spare_solar = max(conditions.solar_wh - load_wh, 0)
  beyond_solar_wh = max(load_wh - conditions.solar_wh, 0)
  discharged_wh = if conditions.is_cut { beyond_solar_wh } else { 0 }

  charge_limit = energy_allowed(battery.max_charge_w, conditions.minutes)
  room = min(charge_limit, battery.capacity_wh - charge)
  from_solar = min(spare_solar, room)
  usual_target = max(battery.capacity_wh - battery.solar_headroom_wh, battery.reserve_wh)
  wanted = min(max(needed, usual_target) - charge, room)
  from_grid = if conditions.is_cut { 0 } else { max(wanted - from_solar, 0) }

  battery_action: BatteryAction = if discharged_wh > 0 {
    :discharging
  } else if from_grid > 0 {
    if charge + from_solar < needed { :charging_for_cut } else { :topping_up }
  } else if from_solar > 0 {
    :charging_from_solar
  } else {
    :idle
  }

  Slot {
    start,
    is_cut: conditions.is_cut,
    load_w: conditions.load_w,
    load_wh,
    solar_used_wh: load_wh - beyond_solar_wh + from_solar,
    solar_unused_wh: spare_solar - from_solar,
    grid_wh: beyond_solar_wh - discharged_wh + from_grid,
    charged_wh: from_solar + from_grid,
    discharged_wh,
    battery_wh: charge + from_solar + from_grid - discharged_wh,
    kept_wh: conditions.kept_wh,
    battery_action,
  }
}
