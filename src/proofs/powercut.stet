// Why two plans agree, when their requests differ only in loads that have no say.

part of powercut

import ../charging { charges_are_the_same }
import ../outlook { alike_keep_alike, alike_keep_all_alike, alike_need_alike }
import ../ranking {
  are_placed, placed_cycle_carries_on, placed_without, ranks_do_the_same,
  steady_is_shed_only_in_cuts,
}

// What `plan`'s claims say of one plan, in the terms that are used to compare two.
proof fn all_are_placed(request: Request, planned: Plan) {
  spec (timeline, furthest) = (request.timeline(), request.furthest_slot())

  require plan(request) returns _, plan(request) == planned

  claim are_placed(
    request.essential,
    planned.essential,
    planned.with_no_loads(request),
    timeline,
    furthest,
  )
  claim are_placed(
    request.optional,
    planned.optional,
    planned.left_for_optional(request),
    timeline,
    furthest,
  )
  claim every at: Int {
    if goes_short(request.essential, planned.essential, at) {
      planned.with_no_loads(request).is_cut(at)
    }
  } by {
    prove every rank, schedule in planned.essential {
      if request.essential[rank] is :steady(_) and schedule.slots.get(at) is some(:shed(_)) {
        planned.with_no_loads(request).is_cut(at)
      }
    } by {
      // The grid carries any load, whatever the higher ranks have left.
      steady_is_shed_only_in_cuts(
        request.essential,
        planned.essential,
        planned.with_no_loads(request),
        timeline,
        rank,
        at,
      )
    }
  }

  outlook = planned.with_no_loads(request)
  prove outlook.has_no_cut_from(furthest)
  prove every appliance in request.essential + request.optional {
    if appliance is :cycle(job) { job.has_room_in(outlook, timeline, furthest) }
  }

  prove every appliance in request.essential + request.optional {
    if appliance is :quota(load) { load.ends_within(furthest, timeline) }
  }

  prove every first: Int {
    if outlook.has_no_cut_from(first) { planned.left_for_optional(request).has_no_cut_from(first) }
  }
}

proof fn unloaded_are_alike(request: Request, first: Plan, other: Request, second: Plan) {
  require other.start == request.start, other.slot_minutes == request.slot_minutes
  require other.minutes_gone == request.minutes_gone
  require other.outages == request.outages, other.battery == request.battery
  require every at: Int {
    (other.solar_wh.get(at) else 0) == (request.solar_wh.get(at) else 0)
  }

  require every outage in request.outages {
    outage.end
      <= request.start + min(first.slots.size, second.slots.size) * request.slot_minutes * 60
  }

  claim first.with_no_loads(request).is_like(second.with_no_loads(other))
}

// More load never leaves the battery fuller, so the essentials alone never take it below empty.
proof fn essentials_leave_as_much(request: Request, planned: Plan, count: Int) {
  spec alone = planned.with_essentials_alone(request)

  require plan(request) returns _, plan(request) == planned, 0 <= count <= planned.slots.size
  decreases count

  claim charge_before(request.battery, planned.slots, count) <= alone.fullest(count)

  if count > 0 {
    at = count - 1
    essentials_leave_as_much(request, planned, at)
    loaded = planned.with_all_loads(request)
    prove is_charged_for(loaded, planned.slots, at)
    prove total_watts(planned.optional, at) >= 0
    prove loaded.slots[at] == Demand {
      ..alone.slots[at],
      load_w: alone.slots[at].load_w + total_watts(planned.optional, at),
      kept_wh: planned.slots[at].kept_wh,
    }

    prove loaded.slots[at].gain(request.battery) <= alone.slots[at].gain(request.battery)
  }
}

// A dropped cycle or quota draws nothing and is left no remainder, so the other essentials don't
// notice it.
proof fn essentials_agree_without(
  request: Request,
  listed: Plan,
  other: Request,
  unlisted: Plan,
  dropped: Int,
) {
  spec furthest = request.furthest_slot()

  require plan(request) returns _,
    plan(request) == listed,
    plan(other) returns _,
    plan(other) == unlisted
  require other == Request { ..request, essential: other.essential }
  require 0 <= dropped < request.essential.size,
    other.essential == request.essential.without(dropped)
  require request.essential[dropped] is :cycle(_) | :quota(_),
    listed.essential[dropped].outcome is :dropped(_)

  claim all_agree(listed.essential.without(dropped), unlisted.essential, furthest)
  claim every at in 0..min(furthest, min(listed.slots.size, unlisted.slots.size)) {
    total_watts(listed.essential, at) == total_watts(unlisted.essential, at)
  } by {
    prove listed.essential[dropped].watts_at(at) == 0
  }

  claim listed.with_essentials_alone(request).is_like(unlisted.with_essentials_alone(other))
  claim every at: Int {
    goes_short(request.essential, listed.essential, at)
      == goes_short(other.essential, unlisted.essential, at)
  }

  (a, b) = (listed.with_no_loads(request), unlisted.with_no_loads(other))
  others = listed.essential.without(dropped)
  all_are_placed(request, listed)
  all_are_placed(other, unlisted)
  unloaded_are_alike(request, listed, other, unlisted)
  placed_without(request.essential, listed.essential, a, request.timeline(), furthest, dropped)
  ranks_do_the_same(other.essential, a, b, others, unlisted.essential, request.timeline(), furthest)
  prove every at: Int {
    goes_short(request.essential, listed.essential, at) == goes_short(other.essential, others, at)
  }

  prove every at: Int {
    goes_short(other.essential, others, at) == goes_short(other.essential, unlisted.essential, at)
  } by {
    if a.is_cut(at) or b.is_cut(at) {
      prove every rank in 0..others.size {
        others[rank].slots.get(at) == unlisted.essential[rank].slots.get(at)
      }
    }
  }
}

// If the essentials leave the same and go short alike, all that's planned after them is the same.
proof fn rest_agrees(request: Request, first: Plan, other: Request, second: Plan) {
  spec furthest = request.furthest_slot()
  spec shared = min(furthest, min(first.slots.size, second.slots.size))

  require plan(request) returns _,
    plan(request) == first,
    plan(other) returns _,
    plan(other) == second
  require other == Request { ..request, essential: other.essential }
  require first.with_essentials_alone(request).is_like(second.with_essentials_alone(other))
  require every at: Int {
    goes_short(request.essential, first.essential, at)
      == goes_short(other.essential, second.essential, at)
  }

  require every at in 0..shared {
    total_watts(first.essential, at) == total_watts(second.essential, at)
  }

  claim all_agree(first.optional, second.optional, furthest)
  claim every at in 0..shared { first.slots[at].battery_wh == second.slots[at].battery_wh }
  claim every at in 0..min(first.slots.size, second.slots.size) {
    first.slots[at].kept_wh == second.slots[at].kept_wh
  }

  (a, b) = (first.with_essentials_alone(request), second.with_essentials_alone(other))
  short_a = shortages(request.essential, first.essential, first.slots.size)
  short_b = shortages(other.essential, second.essential, second.slots.size)
  all_are_placed(request, first)
  all_are_placed(other, second)
  prove every at in 0..first.slots.size { a.fullest(at + 1) >= 0 } by {
    essentials_leave_as_much(request, first, at + 1)
  }

  alike_keep_all_alike(a, b, short_a, short_b)
  (needs_a, needs_b) = (a.keeping_all_in(short_a), b.keeping_all_in(short_b))
  prove every at, slot in first.slots {
    slot.kept_wh == (second.slots.get(at)?.kept_wh else 0)
  } by {
    alike_need_alike(needs_a, needs_b, at, slot.kept_wh, second.slots.get(at)?.kept_wh else 0)
  }

  prove every at, slot in second.slots {
    slot.kept_wh == (first.slots.get(at)?.kept_wh else 0)
  } by {
    alike_need_alike(needs_b, needs_a, at, slot.kept_wh, first.slots.get(at)?.kept_wh else 0)
  }

  (left_a, left_b) = (first.left_for_optional(request), second.left_for_optional(other))
  alike_keep_alike(
    a,
    b,
    first.slots.map(slot => slot.kept_wh),
    second.slots.map(slot => slot.kept_wh),
  )
  prove left_a.is_like(left_b)
  ranks_do_the_same(
    request.optional,
    left_a,
    left_b,
    first.optional,
    second.optional,
    request.timeline(),
    furthest,
  )
  (all_a, all_b) = (first.with_all_loads(request), second.with_all_loads(other))
  prove all_a.is_like(all_b)
  prove every at in 0..shared { all_a.slots[at] == all_b.slots[at] }
  charges_are_the_same(all_a, all_b, first.slots, second.slots, shared)
}

proof fn essentials_agree(request: Request, first: Plan, other: Request, second: Plan) {
  require plan(request) returns _,
    plan(request) == first,
    plan(other) returns _,
    plan(other) == second
  require other == Request { ..request, optional: other.optional, solar_wh: other.solar_wh }
  require every at: Int {
    (other.solar_wh.get(at) else 0) == (request.solar_wh.get(at) else 0)
  }

  claim all_agree(first.essential, second.essential, request.furthest_slot())

  all_are_placed(request, first)
  all_are_placed(other, second)
  unloaded_are_alike(request, first, other, second)
  (a, b) = (first.with_no_loads(request), second.with_no_loads(other))
  (timeline, furthest) = (request.timeline(), request.furthest_slot())
  ranks_do_the_same(request.essential, a, b, first.essential, second.essential, timeline, furthest)
}
