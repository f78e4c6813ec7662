// Fits a household's appliances around announced power cuts, so that the battery lasts.

part src/proofs/powercut

import ./src/battery { Battery, Conditions }
import ./src/budget { Budget }
import ./src/charging { Slot, charge_before, is_charged_for, plan_charging }
import ./src/cycle { Cycle }
import ./src/outlook { Demand, Outlook, outlook_of, short_slots_keep_all }
import ./src/ranking {
  Appliance, are_followed, get_all_they_can, left_by, place_in_order, total_watts,
}
import ./src/schedule { Schedule, all_agree }
import ./src/timeline { MinutesGone, Period, Time, Timeline }
import ./src/units { Minutes, WattHours }

// No outage or quota's window may end later than this after the start, and the plan doesn't go on
// for a cycle to start any later. One mistyped year could otherwise fill the memory.
export const max_outage_lead_seconds = 366 * 24 * 60 * 60

pub data Request {
  // The boundary that the slots are counted from. Keep it on the clock's, and set `minutes_gone`.
  start: Time,
  slot_minutes: Minutes,
  // The expected solar output in each slot. The plan has at least this many slots, and goes on with
  // no sun until the last outage is over, and as far as any cycle or quota needs.
  solar_wh: List<WattHours>,
  // In any order. A slot that an outage touches is planned without the grid.
  outages: List<Period>,
  battery: Battery,
  // Both lists have the most important appliance first, except that cycles under way outrank the
  // rest of their own list. No optional appliance outranks an essential one.
  essential: List<Appliance>,
  optional: List<Appliance>,
  // How long after `start` it is now. The first slot begins now and ends where it would have, and
  // gets its share of the forecast that's given for the whole of it.
  minutes_gone: MinutesGone = 0,
}
  where minutes_gone < slot_minutes,
    outages.all(outage => outage.end - start <= max_outage_lead_seconds),
    quotas_end_by(essential, start + max_outage_lead_seconds),
    quotas_end_by(optional, start + max_outage_lead_seconds)

fn quotas_end_by(appliances: [Appliance], time: Int) -> Bool {
  not appliances.any(appliance => appliance is :quota(load) and load.window.end > time)
}

pub data Plan {
  slots: List<Slot>,
  // One for each appliance, in the request's order.
  essential: List<Schedule>,
  optional: List<Schedule>,
}

// Decides when the battery charges and when each appliance runs.
export fn plan(request: Request) -> Plan {
  spec battery = request.battery

  // The timetable covers the whole forecast and every outage, and agrees with both.
  claim result.slots.size >= request.solar_wh.size
  claim every outage in request.outages {
    outage.end <= request.start + result.slots.size * request.slot_minutes * 60
  }

  // The plan's end is never why a cycle is moved, dropped or run on the battery.
  claim every appliance in request.essential + request.optional {
    if appliance is :cycle(job) { request.has_room_for(job, result.slots.size) }
  }

  // It has every slot that a quota is allowed.
  claim every appliance in request.essential + request.optional {
    if appliance is :quota(load) { load.ends_within(result.slots.size, request.timeline()) }
  }

  // **Only the time from now on counts,** and every slot ends on a boundary counted from `start`.
  claim every at, slot in result.slots {
    slot.start == request.start + max(at * request.slot_minutes, request.minutes_gone) * 60
      and slot.is_cut == request.timeline().overlaps(at, request.outages)
      and slot.solar_used_wh + slot.solar_unused_wh == request.sun_in(at)
  }

  // **Balance.** Every slot supplies exactly the appliances that are on in it.
  claim every at, slot in result.slots {
    slot.is_balanced(request.timeline().length(at))
      and slot.load_w == total_watts(result.essential, at) + total_watts(result.optional, at)
  }

  // **Limits.**
  claim every at, slot in result.slots {
    slot.respects(battery, request.timeline().length(at), charge_before(battery, result.slots, at))
  }

  // **Whole cycles.** Each appliance runs only in the way that was asked for.
  claim are_followed(request.essential, result.essential, request.timeline(), result.slots.size)
  claim are_followed(request.optional, result.optional, request.timeline(), result.slots.size)

  // **What's kept** after a slot is the least charge from which the essentials get all that's
  // planned for them, and the battery is as full as they alone could leave it wherever a steady one
  // goes short. So a cycle or a quota that's dropped adds nothing to it.
  claim every at, slot in result.slots {
    needs = result.with_essentials_alone(request)
      .keeping_all_in(shortages(request.essential, result.essential, result.slots.size))
    needs.is_least_after(at, slot.kept_wh) and slot.battery_wh >= slot.kept_wh
  }

  // **No scraps.** Where an essential steady load goes short, optional ones haven't taken even a
  // remainder that was too small to run it.
  claim every at, slot in result.slots {
    if goes_short(request.essential, result.essential, at) {
      slot.battery_wh >= result.with_essentials_alone(request).fullest(at + 1)
    }
  } by {
    short_slots_keep_all(
      result.with_essentials_alone(request),
      shortages(request.essential, result.essential, result.slots.size),
      at,
      slot.kept_wh,
    )
  }

  // **Charging.** The grid fills the headroom only for what's kept and for loads that are on.
  claim every at in 0..result.slots.size {
    is_charged_for(result.with_all_loads(request), result.slots, at)
  }

  // **Nothing is dropped that could have run** on what the more important loads leave, and every
  // outcome and reason is true. A quota takes the grid first, and heeds `off_battery`.
  claim get_all_they_can(
    request.essential,
    result.essential,
    result.with_no_loads(request),
    request.timeline(),
  )
  claim get_all_they_can(
    request.optional,
    result.optional,
    result.left_for_optional(request),
    request.timeline(),
  )

  timeline = request.timeline()
  (essential, remaining) =
    place_essentials(request.essential, request.battery, request.conditions(), timeline)
  var budget = remaining
  spec left = budget.outlook()
  optional = place_in_order(request.optional, edit budget, timeline)
  planned = Plan { slots: plan_charging(budget, timeline), essential, optional }
  prove planned.with_no_loads(request) == outlook_of(battery, request.conditions())
  prove planned.left_for_optional(request) == left
  planned
}

// **No drum of soapy water.** A cycle that's under way is on from the first slot until what's left
// is over, or is dropped and never on. It's never moved, and its window has no say.
pub proof fn cycle_under_way_carries_on(request: Request, rank: Int, job: Cycle) {
  require (request.essential + request.optional).get(rank) == :cycle(job), job.has_started()

  claim if plan(request) returns planned {
    job.carries_on_or_stops((planned.essential + planned.optional)[rank], request.timeline())
  }

  if plan(request) returns planned {
    (timeline, furthest) = (request.timeline(), request.furthest_slot())
    all_are_placed(request, planned)
    if rank < request.essential.size {
      left = planned.with_no_loads(request)
      placed_cycle_carries_on(
        request.essential, planned.essential, left, timeline, furthest, rank, job,
      )
    } else {
      (left, own_rank) = (planned.left_for_optional(request), rank - request.essential.size)
      placed_cycle_carries_on(
        request.optional, planned.optional, left, timeline, furthest, own_rank, job,
      )
    }
  }
}

// **Essentials first.** Whatever the optional loads are, the essential ones do the same in the
// slots of the first 366 days that both plans have. If the plans are as long as each other, they
// get the same schedules and outcomes. The other forecast may be padded with dark slots.
pub proof fn optional_loads_cost_essentials_nothing(
  request: Request,
  others: List<Appliance>,
  padded: List<WattHours>,
) {
  require every at: Int { (padded.get(at) else 0) == (request.solar_wh.get(at) else 0) }

  // Otherwise the other request would be refused.
  require quotas_end_by(others, request.start + max_outage_lead_seconds)

  claim if plan(request) returns first {
    if plan(Request { ..request, optional: others, solar_wh: padded }) returns second {
      if first.slots.size == second.slots.size { first.essential == second.essential }
    }
  }

  claim if plan(request) returns first {
    if plan(Request { ..request, optional: others, solar_wh: padded }) returns second {
      all_agree(first.essential, second.essential, request.furthest_slot())
    }
  }

  other = Request { ..request, optional: others, solar_wh: padded }
  if plan(request) returns first {
    if plan(other) returns second {
      prove if first.slots.size == second.slots.size { request.conditions() == other.conditions() }
      essentials_agree(request, first, other, second)
    }
  }
}

// **A dropped essential cycle or quota costs nothing.** In the slots of the first 366 days that
// both plans have, the battery and the other appliances do just what they would if it weren't
// listed.
pub proof fn dropped_cycle_or_quota_costs_nothing(
  request: Request,
  rank: Int,
  others: List<Appliance>,
) {
  spec furthest = request.furthest_slot()
  spec other = Request { ..request, essential: others }

  require request.essential.get(rank) is some(:cycle(_) | :quota(_)),
    others == request.essential.without(rank)

  claim if plan(request) returns listed {
    if plan(other) returns unlisted {
      if listed.essential[rank].outcome is :dropped(_) {
        all_agree(listed.essential.without(rank), unlisted.essential, furthest)
          and all_agree(listed.optional, unlisted.optional, furthest)
          and every at in 0..min(furthest, min(listed.slots.size, unlisted.slots.size)) {
            listed.slots[at].battery_wh == unlisted.slots[at].battery_wh
              and listed.slots[at].kept_wh == unlisted.slots[at].kept_wh
          }
      }
    }
  }

  if plan(request) returns listed {
    if plan(other) returns unlisted {
      if listed.essential[rank].outcome is :dropped(_) {
        essentials_agree_without(request, listed, other, unlisted, rank)
        rest_agrees(request, listed, other, unlisted)
      }
    }
  }
}

// How many slots start less than 366 days ahead, which is also the number of the next one.
spec fn Request.furthest_slot(self) -> Int { max_outage_lead_seconds.ceil_div(@slot_minutes * 60) }

// Whether the plan holds each of the cycle's starts up to that slot, or else ends with one that's
// better, since it's after every outage and nearer to the preferred start.
spec fn Request.has_room_for(self, job: Cycle, slot_count: Int) -> Bool {
  (timeline, slot_seconds) = (@timeline(), @slot_minutes * 60)
  last = slot_count - job.load(timeline).size
  ends_with_better = job.may_start(last, timeline, slot_count)
    and last >= job.preferred_slot(timeline)
    and every outage in @outages { outage.end <= @start + last * slot_seconds }

  every first: Size {
    if first <= @furthest_slot() and job.allows_start(first, timeline) {
      job.may_start(first, timeline, slot_count) or ends_with_better
    }
  }
}

// Whether every plan of at least this many slots has room for the cycle.
spec fn Request.has_room_from(self, job: Cycle, least: Int) -> Bool {
  every count: Size {
    if count >= least { @has_room_for(job, count) }
  }
}

// A slot's share of its forecast.
spec fn Request.sun_in(self, slot: Int) -> Int {
  (@solar_wh.get(slot) else 0) * @timeline().length(slot) / @slot_minutes
}

// The request's battery, cuts and sun, over the plan's slots.
spec fn Plan.with_no_loads(self, request: Request) -> Outlook {
  slots = range_list(0, @slots.size).map(at => Demand {
    minutes: request.timeline().length(at),
    is_cut: request.timeline().overlaps(at, request.outages),
    solar_wh: request.sun_in(at),
    load_w: 0,
    kept_wh: 0,
  })

  Outlook { battery: request.battery, slots }
}

spec fn Plan.with_essentials_alone(self, request: Request) -> Outlook {
  left_by(@essential, @with_no_loads(request))
}

spec fn Plan.left_for_optional(self, request: Request) -> Outlook {
  @with_essentials_alone(request).keeping(@slots.map(slot => slot.kept_wh))
}

spec fn Plan.with_all_loads(self, request: Request) -> Outlook {
  left_by(@optional, @left_for_optional(request))
}

// Whether a steady load is shed in the slot for lack of energy, and not for the power limit.
spec fn goes_short(appliances: [Appliance], schedules: [Schedule], at: Int) -> Bool {
  any rank, schedule in schedules {
    appliances.get(rank) is some(:steady(_))
      and schedule.slots.get(at)
        is some(:shed(:battery_too_low | :kept_for_essentials | :kept_for_higher_rank))
  }
}

spec fn shortages(appliances: [Appliance], schedules: [Schedule], slot_count: Int) -> [Bool] {
  range_list(0, slot_count).map(at => goes_short(appliances, schedules, at))
}

// Returns the essentials' schedules, and the budget that they leave for optional loads.
fn place_essentials(
  appliances: [Appliance],
  battery: Battery,
  conditions: [Conditions],
  timeline: Timeline,
) -> (List<Schedule>, Budget) {
  spec unloaded = outlook_of(battery, conditions)
  spec left = result.1.outlook()

  claim get_all_they_can(appliances, result.0, unloaded, timeline)
  claim left == left_by(result.0, unloaded).keeping(left.slots.map(slot => slot.kept_wh))
  claim every at, slot in result.1.slots {
    left_by(result.0, unloaded)
      .keeping_all_in(shortages(appliances, result.0, conditions.size))
      .is_least_after(at, slot.kept_wh)
  }

  var budget = Budget.new(battery, conditions)
  schedules = place_in_order(appliances, edit budget, timeline)
  is_short = List.filled_by(conditions.size, at => wants_remainder(appliances, schedules, at))
  prove is_short == shortages(appliances, schedules, conditions.size)
  budget.keep_for_essentials(is_short)
  (schedules, budget)
}

// A steady load can use a remainder for part of a slot, but a cycle runs whole or not at all, and
// none is kept for a quota.
fn wants_remainder(appliances: [Appliance], schedules: [Schedule], at: Size) -> Bool {
  claim result == goes_short(appliances, schedules, at)

  any rank, schedule in schedules {
    appliances[rank] is :steady(_) and schedule.slots[at].lacks_energy()
  }
}

fn Request.timeline(self) -> Timeline {
  // The plan's claims call this too, so they wouldn't notice a slip in it.
  claim result.origin == @start and result.slot_minutes == @slot_minutes
  claim result.minutes_gone == @minutes_gone
  claim result.first_forecast_wh == (@solar_wh.get(0) else 0)

  Timeline {
    origin: @start,
    slot_minutes: @slot_minutes,
    minutes_gone: @minutes_gone,
    first_forecast_wh: @solar_wh.first() else 0,
  }
}

fn Request.slot_count(self) -> Size {
  claim result >= @solar_wh.size
  claim every outage in @outages { outage.end <= @start + result * @slot_minutes * 60 }
  claim every appliance in @essential + @optional {
    if appliance is :cycle(job) { @has_room_for(job, result) }
  }

  claim every appliance in @essential + @optional {
    if appliance is :quota(load) { load.ends_within(result, @timeline()) }
  }

  after_cuts = @timeline().slots_before(@outages.map(outage => outage.end).max() else @start)
  var count: Size = max(@solar_wh.size, after_cuts)
  appliances = @essential + @optional
  for rank, appliance in appliances {
    // Room for a cycle isn't lost as the count grows.
    invariant every earlier in appliances[..rank] {
      if earlier is :cycle(job) { @has_room_from(job, count) }
    }

    match appliance {
      :steady(_) => {}
      :cycle(job) => count = max(count, @slots_needed(job, after_cuts))
      :quota(load) => count = max(count, load.slot_range(@timeline()).1)
    }
  }

  count
}

// Returns how long the plan has to be to hold every start of the cycle that's worth trying. Once
// the cuts are over, a start is only worse for being further past the preferred one.
fn Request.slots_needed(self, job: Cycle, after_cuts: Size) -> Int {
  proved require every outage in @outages { outage.end <= @start + after_cuts * @slot_minutes * 60 }

  claim @has_room_from(job, result)

  timing = job.timing(@timeline())
  furthest = max_outage_lead_seconds.ceil_div(@slot_minutes * 60)
  (earliest, latest) = timing.starts_within(furthest + timing.slot_count) else return 0
  max(after_cuts, timing.preferred).clamp(earliest, latest) + timing.slot_count
}

fn Request.conditions(self) -> List<Conditions> {
  timeline = @timeline()
  List.filled_by(@slot_count(), at => {
    minutes = timeline.minutes_in(at)
    solar_wh = (@solar_wh.get(at) else 0) * minutes / @slot_minutes
    Conditions { minutes, is_cut: timeline.touches(at, @outages), solar_wh }
  })
}
