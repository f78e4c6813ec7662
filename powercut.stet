// Fits a household's appliances around announced power cuts, so that the battery lasts. This file
// has what a caller passes and gets back, and what's promised of every plan.

part src/request/conditions, src/request/length, src/proofs/powercut

import ./src/battery { Battery }
import ./src/charging { Slot, charge_before, is_charged_for, plan_charging }
import ./src/cycle { Cycle }
import ./src/essentials { goes_short, place_essentials, shortages }
import ./src/outlook { Outlook, outlook_of, short_slots_keep_all }
import ./src/ranking {
  Appliance, are_followed, get_all_they_can, left_by, place_in_order, total_watts,
}
import ./src/schedule { Schedule, all_agree }
import ./src/timeline { MinutesGone, Period, Time }
import ./src/units { Minutes, WattHours }

// No outage or quota's window may end later than this after the start, and the plan doesn't go on
// for a cycle to start any later. One mistyped year could otherwise fill the memory.
export const max_outage_lead_seconds = 366 * 24 * 60 * 60

pub data Request {
  // The boundary that the slots are counted from. Keep it on the clock's, and set `minutes_gone`.
  start: Time,
  slot_minutes: Minutes,
  // The expected solar output in each slot. The plan has at least this many slots, and goes on with
  // no sun until the last outage is over, and as far as any cycle or quota needs.
  solar_wh: List<WattHours>,
  // In any order. A slot that an outage touches is planned without the grid.
  outages: List<Period>,
  battery: Battery,
  // Both lists have the most important appliance first, except that cycles under way outrank the
  // rest of their own list. No optional appliance outranks an essential one.
  essential: List<Appliance>,
  optional: List<Appliance>,
  // How long after `start` it is now. The first slot begins now and ends where it would have, and
  // gets its share of the forecast that's given for the whole of it.
  minutes_gone: MinutesGone = 0,
}
  where minutes_gone < slot_minutes,
    outages.all(outage => outage.end - start <= max_outage_lead_seconds),
    quotas_end_by(essential, start + max_outage_lead_seconds),
    quotas_end_by(optional, start + max_outage_lead_seconds)

fn quotas_end_by(appliances: [Appliance], time: Int) -> Bool {
  not appliances.any(appliance => appliance is :quota(load) and load.window.end > time)
}

pub data Plan {
  slots: List<Slot>,
  // One for each appliance, in the request's order.
  essential: List<Schedule>,
  optional: List<Schedule>,
}

// Decides when the battery charges and when each appliance runs.
export fn plan(request: Request) -> Plan {
  spec battery = request.battery

  // The timetable covers the whole forecast and every outage, and agrees with both.
  claim result.slots.size >= request.solar_wh.size
  claim every outage in request.outages {
    outage.end <= request.start + result.slots.size * request.slot_minutes * 60
  }

  // The plan's end is never why a cycle is moved, dropped or run on the battery.
  claim every appliance in request.essential + request.optional {
    if appliance is :cycle(job) { request.has_room_for(job, result.slots.size) }
  }

  // It has every slot that a quota is allowed.
  claim every appliance in request.essential + request.optional {
    if appliance is :quota(load) { load.ends_within(result.slots.size, request.timeline()) }
  }

  // **Only the time from now on counts,** and every slot ends on a boundary counted from `start`.
  claim every at, slot in result.slots {
    slot.start == request.start + max(at * request.slot_minutes, request.minutes_gone) * 60
      and slot.is_cut == request.timeline().overlaps(at, request.outages)
      and slot.solar_used_wh + slot.solar_unused_wh == request.sun_in(at)
  }

  // **Balance.** Every slot supplies exactly the appliances that are on in it.
  claim every at, slot in result.slots {
    slot.is_balanced(request.timeline().length(at))
      and slot.load_w == total_watts(result.essential, at) + total_watts(result.optional, at)
  }

  // **Limits.**
  claim every at, slot in result.slots {
    slot.respects(battery, request.timeline().length(at), charge_before(battery, result.slots, at))
  }

  // **Whole cycles.** Each appliance runs only in the way that was asked for.
  claim are_followed(request.essential, result.essential, request.timeline(), result.slots.size)
  claim are_followed(request.optional, result.optional, request.timeline(), result.slots.size)

  // **What's kept** after a slot is the least charge from which the essentials get all that's
  // planned for them, and the battery is as full as they alone could leave it wherever a steady one
  // goes short. So a cycle or a quota that's dropped adds nothing to it.
  claim every at, slot in result.slots {
    needs = result.with_essentials_alone(request)
      .keeping_all_in(shortages(request.essential, result.essential, result.slots.size))
    needs.is_least_after(at, slot.kept_wh) and slot.battery_wh >= slot.kept_wh
  }

  // **No scraps.** Where an essential steady load goes short, optional ones haven't taken even a
  // remainder that was too small to run it.
  claim every at, slot in result.slots {
    if goes_short(request.essential, result.essential, at) {
      slot.battery_wh >= result.with_essentials_alone(request).fullest(at + 1)
    }
  } by {
    short_slots_keep_all(
      result.with_essentials_alone(request),
      shortages(request.essential, result.essential, result.slots.size),
      at,
      slot.kept_wh,
    )
  }

  // **Charging.** The grid fills the headroom only for what's kept and for loads that are on.
  claim every at in 0..result.slots.size {
    is_charged_for(result.with_all_loads(request), result.slots, at)
  }

  // **Nothing is dropped that could have run** on what the more important loads leave, and every
  // outcome and reason is true. A quota takes the grid first, and heeds `off_battery`.
  claim get_all_they_can(
    request.essential,
    result.essential,
    result.with_no_loads(request),
    request.timeline(),
  )
  claim get_all_they_can(
    request.optional,
    result.optional,
    result.left_for_optional(request),
    request.timeline(),
  )

  timeline = request.timeline()
  (essential, remaining) =
    place_essentials(request.essential, request.battery, request.conditions(), timeline)
  var budget = remaining
  spec left = budget.outlook()
  optional = place_in_order(request.optional, edit budget, timeline)
  planned = Plan { slots: plan_charging(budget, timeline), essential, optional }
  prove planned.with_no_loads(request) == outlook_of(battery, request.conditions())
  prove planned.left_for_optional(request) == left
  planned
}

// **No drum of soapy water.** A cycle that's under way is on from the first slot until what's left
// is over, or is dropped and never on. It's never moved, and its window has no say.
pub proof fn cycle_under_way_carries_on(request: Request, rank: Int, job: Cycle) {
  require (request.essential + request.optional).get(rank) == :cycle(job), job.has_started()

  claim if plan(request) returns planned {
    job.carries_on_or_stops((planned.essential + planned.optional)[rank], request.timeline())
  }

  if plan(request) returns planned {
    (timeline, furthest) = (request.timeline(), request.furthest_slot())
    all_are_placed(request, planned)
    if rank < request.essential.size {
      left = planned.with_no_loads(request)
      placed_cycle_carries_on(
        request.essential, planned.essential, left, timeline, furthest, rank, job,
      )
    } else {
      (left, own_rank) = (planned.left_for_optional(request), rank - request.essential.size)
      placed_cycle_carries_on(
        request.optional, planned.optional, left, timeline, furthest, own_rank, job,
      )
    }
  }
}

// **Essentials first.** Whatever the optional loads are, the essential ones do the same in the
// slots of the first 366 days that both plans have. If the plans are as long as each other, they
// get the same schedules and outcomes. The other forecast may be padded with dark slots.
pub proof fn optional_loads_cost_essentials_nothing(
  request: Request,
  others: List<Appliance>,
  padded: List<WattHours>,
) {
  require every at: Int { (padded.get(at) else 0) == (request.solar_wh.get(at) else 0) }

  // Otherwise the other request would be refused.
  require quotas_end_by(others, request.start + max_outage_lead_seconds)

  claim if plan(request) returns first {
    if plan(Request { ..request, optional: others, solar_wh: padded }) returns second {
      if first.slots.size == second.slots.size { first.essential == second.essential }
    }
  }

  claim if plan(request) returns first {
    if plan(Request { ..request, optional: others, solar_wh: padded }) returns second {
      all_agree(first.essential, second.essential, request.furthest_slot())
    }
  }

  other = Request { ..request, optional: others, solar_wh: padded }
  if plan(request) returns first {
    if plan(other) returns second {
      prove if first.slots.size == second.slots.size { request.conditions() == other.conditions() }
      essentials_agree(request, first, other, second)
    }
  }
}

// **A dropped essential cycle or quota costs nothing.** In the slots of the first 366 days that
// both plans have, the battery and the other appliances do just what they would if it weren't
// listed.
pub proof fn dropped_cycle_or_quota_costs_nothing(
  request: Request,
  rank: Int,
  others: List<Appliance>,
) {
  spec furthest = request.furthest_slot()
  spec other = Request { ..request, essential: others }

  require request.essential.get(rank) is some(:cycle(_) | :quota(_)),
    others == request.essential.without(rank)

  claim if plan(request) returns listed {
    if plan(other) returns unlisted {
      if listed.essential[rank].outcome is :dropped(_) {
        all_agree(listed.essential.without(rank), unlisted.essential, furthest)
          and all_agree(listed.optional, unlisted.optional, furthest)
          and every at in 0..min(furthest, min(listed.slots.size, unlisted.slots.size)) {
            listed.slots[at].battery_wh == unlisted.slots[at].battery_wh
              and listed.slots[at].kept_wh == unlisted.slots[at].kept_wh
          }
      }
    }
  }

  if plan(request) returns listed {
    if plan(other) returns unlisted {
      if listed.essential[rank].outcome is :dropped(_) {
        essentials_agree_without(request, listed, other, unlisted, rank)
        rest_agrees(request, listed, other, unlisted)
      }
    }
  }
}

// The promises judge a plan against these outlooks, which add in turn to `with_no_loads`.

spec fn Plan.with_essentials_alone(self, request: Request) -> Outlook {
  left_by(@essential, @with_no_loads(request))
}

spec fn Plan.left_for_optional(self, request: Request) -> Outlook {
  @with_essentials_alone(request).keeping(@slots.map(slot => slot.kept_wh))
}

spec fn Plan.with_all_loads(self, request: Request) -> Outlook {
  left_by(@optional, @left_for_optional(request))
}
