// Why a list of appliances does the same in two plans, whatever their lengths.

part of ranking

import ../cycle { cycle_does_the_same }
import ../quota { quota_does_the_same }
import ../schedule { all_agree }
import ../steady { steady_does_the_same }

// Whether these are the appliances' schedules, in a plan with room for their cycles' starts up to
// the slot `furthest`, where the cuts and the quotas' windows are over.
pub spec fn are_placed(
  appliances: [Appliance],
  schedules: [Schedule],
  outlook: Outlook,
  timeline: Timeline,
  furthest: Int,
) -> Bool {
  are_followed(appliances, schedules, timeline, outlook.slots.size)
    and get_all_they_can(appliances, schedules, outlook, timeline)
    and outlook.has_no_cut_from(furthest)
    and every appliance in appliances { appliance.has_room_in(outlook, timeline, furthest) }
}

pub spec fn Appliance.has_room_in(self, left: Outlook, timeline: Timeline, furthest: Int) -> Bool {
  match self {
    :steady(_) => true
    :cycle(job) => job.has_room_in(left, timeline, furthest)
    :quota(load) => load.ends_within(min(furthest, left.slots.size), timeline)
  }
}

// Whether the appliances of the earlier turns have their schedules, and the rest have none yet.
spec fn are_placed_until(
  turn: Int,
  appliances: [Appliance],
  schedules: [Schedule],
  outlook: Outlook,
  timeline: Timeline,
) -> Bool {
  schedules.size == appliances.size and every rank, schedule in schedules {
    if turn_of(appliances, rank) < turn {
      schedule.slots.size == outlook.slots.size
        and appliances[rank].is_followed_by(schedule, timeline)
        and appliances[rank].gets_all_it_can(
          schedule,
          left_for(rank, appliances, schedules, outlook),
          timeline,
        )
    } else {
      schedule == unplaced()
    }
  }
}

// The appliances do the same in both, and so leave the same.
pub proof fn ranks_do_the_same(
  appliances: [Appliance],
  a: Outlook,
  b: Outlook,
  in_a: [Schedule],
  in_b: [Schedule],
  timeline: Timeline,
  furthest: Int,
) {
  require a.is_like(b), a.agrees_with(b, furthest)
  require are_placed(appliances, in_a, a, timeline, furthest)
  require are_placed(appliances, in_b, b, timeline, furthest)

  claim all_agree(in_a, in_b, furthest)
  claim left_by(in_a, a).is_like(left_by(in_b, b))
  claim every at in 0..min(furthest, min(a.slots.size, b.slots.size)) {
    total_watts(in_a, at) == total_watts(in_b, at)
  }

  turns = 2 * appliances.size
  turns_do_the_same(appliances, a, b, in_a, in_b, timeline, furthest, turns)
  prove before_turn(turns, appliances, in_a) == in_a
    and before_turn(turns, appliances, in_b) == in_b
}

// The first `count` turns do the same in both, and so leave the same to the next.
proof fn turns_do_the_same(
  appliances: [Appliance],
  a: Outlook,
  b: Outlook,
  in_a: [Schedule],
  in_b: [Schedule],
  timeline: Timeline,
  furthest: Int,
  count: Int,
) {
  spec (done_a, done_b) =
    (before_turn(count, appliances, in_a), before_turn(count, appliances, in_b))

  require a.is_like(b), a.agrees_with(b, furthest), 0 <= count <= 2 * appliances.size
  require are_placed(appliances, in_a, a, timeline, furthest)
  require are_placed(appliances, in_b, b, timeline, furthest)
  decreases count

  claim every rank in 0..appliances.size {
    if turn_of(appliances, rank) < count { in_a[rank].agrees_with(in_b[rank], furthest) }
  }

  claim left_by(done_a, a).is_like(left_by(done_b, b))
  claim every at in 0..min(furthest, min(a.slots.size, b.slots.size)) {
    total_watts(done_a, at) == total_watts(done_b, at)
  }

  if count > 0 {
    turn = count - 1
    turns_do_the_same(appliances, a, b, in_a, in_b, timeline, furthest, turn)
    last = if turn < appliances.size { turn } else { turn - appliances.size }
    if turn_of(appliances, last) == turn {
      appliance_does_the_same(
        appliances[last],
        left_for(last, appliances, in_a, a),
        left_for(last, appliances, in_b, b),
        in_a[last],
        in_b[last],
        timeline,
        furthest,
      )
    }
  }

  prove every at in 0..min(furthest, min(a.slots.size, b.slots.size)) {
    total_watts(done_a, at) == total_watts(done_b, at)
  }
}

proof fn appliance_does_the_same(
  appliance: Appliance,
  a: Outlook,
  b: Outlook,
  in_a: Schedule,
  in_b: Schedule,
  timeline: Timeline,
  furthest: Int,
) {
  require a.is_like(b), a.agrees_with(b, furthest), a.has_no_cut_from(furthest)
  require in_a.slots.size == a.slots.size, in_b.slots.size == b.slots.size
  require appliance.is_followed_by(in_a, timeline), appliance.gets_all_it_can(in_a, a, timeline)
  require appliance.is_followed_by(in_b, timeline), appliance.gets_all_it_can(in_b, b, timeline)
  require appliance.has_room_in(a, timeline, furthest), appliance.has_room_in(b, timeline, furthest)

  claim in_a.agrees_with(in_b, furthest)

  shared = min(a.slots.size, b.slots.size)
  match appliance {
    :steady(load) => steady_does_the_same(load, a, b, in_a, in_b, timeline, shared)
    :cycle(job) => cycle_does_the_same(job, a, b, in_a, in_b, timeline, furthest)
    :quota(load) => quota_does_the_same(load, a, b, in_a, in_b, timeline, min(furthest, shared))
  }
}

// A schedule that's never on can be taken out, and the others are still right.
pub proof fn placed_without(
  appliances: [Appliance],
  schedules: [Schedule],
  outlook: Outlook,
  timeline: Timeline,
  furthest: Int,
  dropped: Int,
) {
  spec others = schedules.without(dropped)

  require are_placed(appliances, schedules, outlook, timeline, furthest),
    0 <= dropped < appliances.size
  require every use in schedules[dropped].slots { use is not :on(_) }

  claim are_placed(appliances.without(dropped), others, outlook, timeline, furthest)
  claim left_by(others, outlook) == left_by(schedules, outlook)

  prove every at in 0..outlook.slots.size {
    total_watts(others, at) == total_watts(schedules, at)
  } by {
    prove schedules[dropped].watts_at(at) == 0
  }

  rest = appliances.without(dropped)
  prove every rank in 0..others.size {
    left_for(rank, rest, others, outlook)
      == left_for(if rank < dropped { rank } else { rank + 1 }, appliances, schedules, outlook)
  } by {
    listed = if rank < dropped { rank } else { rank + 1 }
    with_it = before_turn(turn_of(appliances, listed), appliances, schedules)
    without_it = before_turn(turn_of(rest, rank), rest, others)
    prove without_it == with_it.without(dropped)
    prove every at in 0..outlook.slots.size {
      total_watts(without_it, at) == total_watts(with_it, at)
    } by {
      prove with_it[dropped].watts_at(at) == 0
    }
  }
}

// The first slot is the only start of a cycle that's under way, and its preferred one.
pub proof fn placed_cycle_carries_on(
  appliances: [Appliance],
  schedules: [Schedule],
  outlook: Outlook,
  timeline: Timeline,
  furthest: Int,
  rank: Int,
  job: Cycle,
) {
  require are_placed(appliances, schedules, outlook, timeline, furthest), furthest >= 0
  require appliances.get(rank) == :cycle(job), job.has_started()

  claim job.carries_on_or_stops(schedules[rank], timeline)

  prove job.may_start(0, timeline, outlook.slots.size)
}

pub proof fn steady_is_shed_only_in_cuts(
  appliances: [Appliance],
  schedules: [Schedule],
  outlook: Outlook,
  timeline: Timeline,
  rank: Int,
  at: Int,
) {
  require get_all_they_can(appliances, schedules, outlook, timeline), 0 <= rank < schedules.size
  require appliances[rank] is :steady(_), schedules[rank].slots.get(at) is some(:shed(_))

  claim outlook.is_cut(at)
}
