// A slow model of the planner, which replays the whole plan for each choice and moves energy a
// watt-hour at a time. It must share only its types with the planner.

import /powercut { Plan, Request }
import /src/charging { BatteryAction, Slot }
import /src/cycle { Cycle }
import /src/quota { Quota }
import /src/ranking { Appliance }
import /src/reason { Reason }
import /src/schedule { Outcome, Schedule, Use }
import /src/steady { Steady }
import /src/timeline { Period }

type Model {
  request: Request,
  watts: List<Int>,
  // These two are all zeros until the essentials are placed.
  essential_watts: List<Int>,
  floors: List<Int>,
}

fn Model.new(request: Request) -> Model {
  zeros = List.filled(plan_size(request), 0)
  Model { request, watts: zeros, essential_watts: zeros, floors: zeros }
}

// Adds slots until the forecast and the outages are over. Then it goes through each cycle's starts,
// until one is after the outages and no later one could be nearer to the preferred start, and
// through all of each quota's slots. A cycle that's under way needs just its minutes that are left.
fn plan_size(request: Request) -> Int {
  (slot_seconds, now) = (request.slot_minutes * 60, request.now())
  var cuts_over: Int = request.start
  for outage in request.outages { cuts_over = max(cuts_over, outage.end) }

  var needed_until = cuts_over
  for appliance in request.essential + request.optional {
    if appliance is :quota(quota) {
      for start in request.start..=quota.window.end - slot_seconds by slot_seconds {
        if max(start, now) < quota.window.start { continue }
        needed_until = max(needed_until, start + slot_seconds)
      }
    }

    :cycle(cycle) = appliance else continue
    seconds = watts_by_minute(cycle).size * 60
    if cycle.minutes_done > 0 {
      if seconds > 0 { needed_until = max(needed_until, now + seconds) }
      continue
    }

    for start in request.start..=cycle.window.end - seconds by slot_seconds {
      if start < cycle.window.start or start < now { continue }
      needed_until = max(needed_until, start + seconds)
      if start >= cuts_over and cycle.preferred_start - start < slot_seconds / 2 { break }
    }
  }

  var size = request.solar_wh.size
  while request.start + size * slot_seconds < needed_until { size += 1 }
  size
}

// The power in each minute that's left.
fn watts_by_minute(cycle: Cycle) -> List<Int> {
  whole = cycle.stages.flat_map(stage => List.filled(stage.minutes, Int(stage.watts)))
  copy whole[min(cycle.minutes_done, whole.size)..]
}

fn Request.now(self) -> Int { @start + @minutes_gone * 60 }

fn Model.boundary(self, slot: Int) -> Int { @request.start + slot * @request.slot_minutes * 60 }

fn Model.start_of(self, slot: Int) -> Int { max(@boundary(slot), @request.now()) }

fn Model.minutes(self, slot: Int) -> Int { (@start_of(slot + 1) - @start_of(slot)) / 60 }

// If a period and a slot share a second, they share the first second of one of them.
fn Model.is_in(self, slot: Int, periods: [Period]) -> Bool {
  periods.any(period => [@start_of(slot), period.start].any(time => {
    period.start <= time < period.end and @start_of(slot) <= time < @start_of(slot + 1)
  }))
}

fn energy(watts: Int, minutes: Int) -> Int { (watts * minutes + 59) / 60 }

fn Model.sun(self, slot: Int, minutes: Int) -> Int {
  (@request.solar_wh.get(slot) else 0) * minutes / @request.slot_minutes
}

// What the loads need beyond the sun, in Wh.
fn Model.deficit(self, slot: Int, watts: Int) -> Int {
  energy(watts, @minutes(slot)) - @sun(slot, @minutes(slot))
}

fn Model.replay(self, watts: [Int]) -> (List<Int>, Reason?) {
  @replay_from(0, @request.battery.charge_wh, watts)
}

// Charges flat out, and returns the charge after each slot until a rule breaks, and that rule.
fn Model.replay_from(self, first: Int, first_charge: Int, watts: [Int]) -> (List<Int>, Reason?) {
  battery = @request.battery
  var charges = List<Int>(), charge = first_charge
  for slot in first..watts.size {
    minutes = @minutes(slot)
    var gain = battery.max_charge_w * minutes / 60
    if @is_in(slot, @request.outages) { gain = min(gain, -@deficit(slot, watts[slot])) }
    charge = min(charge + gain, battery.capacity_wh)
    if -gain * 60 > battery.max_discharge_w * minutes { return (charges, :over_power_limit) }
    if gain < 0 and charge < battery.reserve_wh { return (charges, :battery_too_low) }
    if charge < @floors[slot] { return (charges, :kept_for_essentials) }
    charges.push(charge)
  }

  (charges, none)
}

// Whether this charge at the slot's end is enough for the rest of the plan.
fn Model.is_enough(self, slot: Int, charge: Int, watts: [Int]) -> Bool {
  charge >= @floors[slot] and @replay_from(slot + 1, charge, watts).1 is none
}

// Adds a load one slot at a time, and returns the first thing that goes wrong.
fn Model.objection(self, first: Int, load: [Int]) -> Reason? {
  var watts = copy @watts
  for offset, added in load {
    end = first + offset + 1
    watts[end - 1] += added
    if @replay(watts[..end]).1 is some(reason) { return reason }
    if @replay(watts[..end] + @essential_watts[end..]).1 is not none { return :kept_for_essentials }
    if @replay(watts).1 is not none { return :kept_for_higher_rank }
  }

  none
}

fn Model.attempt(edit self, first: Int, load: [Int], edit uses: [Use]) -> Reason? {
  objection = @objection(first, load)
  for offset, watts in load {
    uses[first + offset] = if objection is some(reason) { :shed(reason) } else { :on(watts) }
    if objection is none { @watts[first + offset] += watts }
  }

  objection
}

fn Model.cost(self, first: Int, load: [Int], preferred: Int) -> (Int, Int, Int) {
  var drained = 0, in_cuts = 0
  for offset, added in load {
    slot = first + offset
    if not @is_in(slot, @request.outages) { continue }
    drained += max(@deficit(slot, @watts[slot] + added), 0) - max(@deficit(slot, @watts[slot]), 0)
    in_cuts += added
  }

  (drained, in_cuts, (first - preferred).abs())
}

fn Model.charges_with(self, first: Int, load: [Int]) -> List<Int> {
  var watts = copy @watts
  for offset, added in load { watts[first + offset] += added }
  @replay(watts).0
}

// The highest power in each slot, if these minutes are dealt out to the slots from `first` on.
fn Model.peaks(self, by_minute: [Int], first: Int) -> List<Int> {
  var peaks = List<Int>(), dealt = 0
  while dealt < by_minute.size {
    share = by_minute[dealt..].first_items(@minutes(first + peaks.size))
    peaks.push(share.max() else panic("no minutes"))
    dealt += share.size
  }

  peaks
}

fn Model.place_cycle(edit self, cycle: Cycle, edit uses: [Use]) -> Outcome {
  by_minute = watts_by_minute(cycle)
  if cycle.minutes_done > 0 {
    objection = @attempt(0, @peaks(by_minute, 0), edit uses)
    return if objection is some(reason) { :dropped(reason) } else { :as_wanted }
  }

  // It can only have whole slots, as all are from the second on.
  load = @peaks(by_minute, 1)
  starts = List.filled_by(@watts.size, slot => Int(slot)).filter(first => {
    cycle.window.start <= @start_of(first) <= cycle.window.end - by_minute.size * 60
      and @start_of(first) == @boundary(first)
      and first + load.size <= @watts.size
  })

  usual = starts.min_by(first => ((@start_of(first) - cycle.preferred_start).abs(), -first))
    else return :dropped(:outside_window)
  usual_objection = @objection(usual, load)
  possible = starts.filter(first => @objection(first, load) is none)
  var chosen = possible.min_by(first => @cost(first, load, usual)) else usual
  if usual_objection is none {
    (moved, stayed) = (@charges_with(chosen, load), @charges_with(usual, load))
    for slot in max(chosen, usual) + load.size - 1..@watts.size {
      if moved[slot] < stayed[slot] { chosen = usual }
    }
  }

  if @attempt(chosen, load, edit uses) is some(reason) { return :dropped(reason) }

  half_slot = @request.slot_minutes * 30
  if not (-half_slot <= cycle.preferred_start - @start_of(usual) < half_slot) {
    return :moved(:outside_window)
  }

  if chosen == usual { :as_wanted } else { :moved(usual_objection else :spares_battery) }
}

fn Model.place_steady(edit self, load: Steady, edit uses: [Use]) -> Outcome {
  var objections = List<Reason>(), wanted = 0
  for slot in 0..uses.size {
    if not @is_in(slot, load.wanted) { continue }
    wanted += 1
    if @attempt(slot, [load.watts], edit uses) is some(reason) { objections.push(reason) }
  }

  reason = objections.first() else return :as_wanted
  if objections.size == wanted { :dropped(reason) } else { :shortened(reason) }
}

// The free sun that the slot would have if it were this long.
fn Model.free_sun(self, quota: Quota, slot: Int, minutes: Int) -> Int {
  min(max(@sun(slot, minutes) - energy(@watts[slot], minutes), 0), energy(quota.watts, minutes))
}

// Goes through the plan once for each amount of free sun, with the grid and then without.
fn Model.order_for(self, quota: Quota) -> List<Int> {
  allowed = List.filled_by(@watts.size, slot => Int(slot)).filter(slot => {
    quota.window.start <= @start_of(slot) and @start_of(slot + 1) <= quota.window.end
  })

  whole = @request.slot_minutes
  var order = List<Int>()
  for is_cut in [false, true] {
    alike = allowed.filter(slot => @is_in(slot, @request.outages) == is_cut)
    for sun in reverse 0..energy(quota.watts, whole) + 1 {
      order.append(alike.filter(slot => @free_sun(quota, slot, whole) == sun))
    }
  }

  order
}

fn Model.place_quota(edit self, quota: Quota, edit uses: [Use]) -> Outcome {
  higher_ranks = copy @watts
  order = @order_for(quota)
  ruled_out = order.filter(slot => {
    quota.off_battery
      and @is_in(slot, @request.outages)
      and @free_sun(quota, slot, @minutes(slot)) != energy(quota.watts, @minutes(slot))
  })

  var owed: Int = quota.minutes, refused = List<Int>()
  for slot in order {
    if owed <= 0 { break }
    if ruled_out.has(slot) or @objection(slot, [quota.watts]) is not none {
      refused.push(slot)
    } else {
      uses[slot] = :on(quota.watts)
      @watts[slot] += quota.watts
      owed -= @minutes(slot)
    }
  }

  if owed <= 0 { return :as_wanted }

  var shed = List<Int>()
  for slot in refused {
    if shed.sum(earlier => @minutes(earlier)) < owed { shed.push(slot) }
  }

  var reasons = List<Reason>()
  for slot in shed.sorted() {
    so_far = Model { ..self, watts: @watts[..slot] + higher_ranks[slot..] }
    var reason = so_far.objection(slot, [quota.watts]) else :battery_too_low
    if ruled_out.has(slot) { reason = :spares_battery }
    uses[slot] = :shed(reason)
    reasons.push(reason)
  }

  reason = reasons.first() else :outside_window
  if owed == quota.minutes { :dropped(reason) } else { :shortened(reason) }
}

fn Model.place(edit self, appliance: Appliance) -> Schedule {
  var uses = List.filled(@watts.size, Use.off)
  outcome = match appliance {
    :cycle(cycle) => @place_cycle(cycle, edit uses)
    :steady(load) => @place_steady(load, edit uses)
    :quota(quota) => @place_quota(quota, edit uses)
  }

  Schedule { outcome, slots: uses }
}

fn Model.place_all(edit self, appliances: [Appliance]) -> List<Schedule> {
  order = List.filled_by(appliances.size, rank => Int(rank)).sorted_by(rank => {
    if appliances[rank] is :cycle(cycle) and cycle.minutes_done > 0 { 0 } else { 1 }
  })

  placed = order.map(rank => (rank, @place(appliances[rank])))
  placed.sorted_by(pair => pair.0).map(pair => pair.1)
}

fn Model.finish_essentials(edit self, placed: [Schedule]) {
  @essential_watts = @watts
  (charges, _) = @replay(@watts)
  for rank, schedule in placed {
    if @request.essential[rank] is not :steady(_) { continue }
    for slot, use in schedule.slots {
      if use is :shed(reason) and reason != :over_power_limit { @floors[slot] = charges[slot] }
    }
  }
}

// Tries every charge from empty on, until the essentials have enough.
fn Model.kept_after(self, slot: Int) -> Int {
  for charge in 0..=@request.battery.capacity_wh {
    if @is_enough(slot, charge, @essential_watts) { return charge }
  }

  panic("no charge is enough for the essentials")
}

// Moves the slot's energy one watt-hour at a time, starting from the charge `before`.
fn Model.supply(self, slot: Int, before: Int) -> Slot {
  (battery, is_cut) = (@request.battery, @is_in(slot, @request.outages))
  minutes = @minutes(slot)
  var charge = before, sun = @sun(slot, minutes), grid_wh = 0, battery_action = BatteryAction.idle
  for _ in 0..energy(@watts[slot], minutes) {
    if sun > 0 {
      sun -= 1
    } else if is_cut {
      charge -= 1
      battery_action = :discharging
    } else {
      grid_wh += 1
    }
  }

  for _ in 0..battery.max_charge_w * minutes / 60 {
    if charge == battery.capacity_wh { break }
    if sun > 0 {
      sun -= 1
      battery_action = :charging_from_solar
    } else if is_cut {
      break
    } else if not @is_enough(slot, charge, @watts) {
      grid_wh += 1
      battery_action = :charging_for_cut
    } else if charge < battery.reserve_wh
        or battery.capacity_wh - charge > battery.solar_headroom_wh {
      grid_wh += 1
      if battery_action != :charging_for_cut { battery_action = :topping_up }
    } else {
      break
    }

    charge += 1
  }

  Slot {
    start: @start_of(slot),
    is_cut,
    load_w: @watts[slot],
    load_wh: energy(@watts[slot], minutes),
    solar_used_wh: @sun(slot, minutes) - sun,
    solar_unused_wh: sun,
    grid_wh,
    charged_wh: max(charge - before, 0),
    discharged_wh: max(before - charge, 0),
    battery_wh: charge,
    kept_wh: @kept_after(slot),
    battery_action,
  }
}

pub fn model_plan(request: Request) -> Plan {
  var model = Model.new(request)
  essential = model.place_all(request.essential)
  model.finish_essentials(essential)
  optional = model.place_all(request.optional)

  var slots = List<Slot>()
  for slot in 0..model.watts.size {
    slots.push(model.supply(slot, slots.last()?.battery_wh else request.battery.charge_wh))
  }

  Plan { slots, essential, optional }
}
