// Why a list of appliances does the same in two plans, whatever their lengths.

part of ranking

import ../cycle { cycle_does_the_same }
import ../quota { quota_does_the_same }
import ../steady { steady_does_the_same }

// Whether these are the appliances' schedules, in a plan with room for their cycles' starts up to
// the slot `furthest`, where the cuts and the quotas' windows are over.
pub spec fn are_placed(
  appliances: [Appliance],
  schedules: [Schedule],
  outlook: Outlook,
  timeline: Timeline,
  furthest: Int,
) -> Bool {
  are_followed(appliances, schedules, timeline, outlook.slots.size)
    and get_all_they_can(appliances, schedules, outlook, timeline)
    and outlook.has_no_cut_from(furthest)
    and every appliance in appliances { appliance.has_room_in(outlook, timeline, furthest) }
}

pub spec fn Appliance.has_room_in(self, left: Outlook, timeline: Timeline, furthest: Int) -> Bool {
  match self {
    :steady(_) => true
    :cycle(job) => job.has_room_in(left, timeline, furthest)
    :quota(load) => load.ends_within(min(furthest, left.slots.size), timeline)
  }
}

// The first `count` ranks do the same in both, and so leave the same to the next.
pub proof fn ranks_do_the_same(
  appliances: [Appliance],
  a: Outlook,
  b: Outlook,
  in_a: [Schedule],
  in_b: [Schedule],
  timeline: Timeline,
  furthest: Int,
  count: Int,
) {
  require a.is_like(b), a.agrees_with(b, furthest), 0 <= count <= appliances.size
  require are_placed(appliances, in_a, a, timeline, furthest)
  require are_placed(appliances, in_b, b, timeline, furthest)
  decreases count

  claim every rank in 0..count { in_a[rank].agrees_with(in_b[rank], furthest) }
  claim left_by(in_a[..count], a).is_like(left_by(in_b[..count], b))
  claim every at in 0..min(furthest, min(a.slots.size, b.slots.size)) {
    total_watts(in_a[..count], at) == total_watts(in_b[..count], at)
  }

  if count > 0 {
    last = count - 1
    ranks_do_the_same(appliances, a, b, in_a, in_b, timeline, furthest, last)
    appliance_does_the_same(
      appliances[last],
      left_by(in_a[..last], a),
      left_by(in_b[..last], b),
      in_a[last],
      in_b[last],
      timeline,
      furthest,
    )
  }

  prove every at in 0..min(furthest, min(a.slots.size, b.slots.size)) {
    total_watts(in_a[..count], at) == total_watts(in_b[..count], at)
  }
}

proof fn appliance_does_the_same(
  appliance: Appliance,
  a: Outlook,
  b: Outlook,
  in_a: Schedule,
  in_b: Schedule,
  timeline: Timeline,
  furthest: Int,
) {
  require a.is_like(b), a.agrees_with(b, furthest), a.has_no_cut_from(furthest)
  require in_a.slots.size == a.slots.size, in_b.slots.size == b.slots.size
  require appliance.is_followed_by(in_a, timeline), appliance.gets_all_it_can(in_a, a, timeline)
  require appliance.is_followed_by(in_b, timeline), appliance.gets_all_it_can(in_b, b, timeline)
  require appliance.has_room_in(a, timeline, furthest), appliance.has_room_in(b, timeline, furthest)

  claim in_a.agrees_with(in_b, furthest)

  shared = min(a.slots.size, b.slots.size)
  match appliance {
    :steady(load) => steady_does_the_same(load, a, b, in_a, in_b, timeline, shared)
    :cycle(job) => cycle_does_the_same(job, a, b, in_a, in_b, timeline, furthest)
    :quota(load) => quota_does_the_same(load, a, b, in_a, in_b, timeline, min(furthest, shared))
  }
}

// A schedule that's never on can be taken out, and the others are still right.
pub proof fn placed_without(
  appliances: [Appliance],
  schedules: [Schedule],
  outlook: Outlook,
  timeline: Timeline,
  furthest: Int,
  dropped: Int,
) {
  spec others = schedules.without(dropped)

  require are_placed(appliances, schedules, outlook, timeline, furthest),
    0 <= dropped < appliances.size
  require every use in schedules[dropped].slots { use is not :on(_) }

  claim are_placed(appliances.without(dropped), others, outlook, timeline, furthest)
  claim left_by(others, outlook) == left_by(schedules, outlook)

  prove every rank in 0..=others.size {
    left_by(others[..rank], outlook)
      == left_by(schedules[..if rank < dropped { rank } else { rank + 1 }], outlook)
  } by {
    if rank >= dropped {
      prove others[..rank] == schedules[..rank + 1].without(dropped)
      prove every at in 0..outlook.slots.size {
        total_watts(others[..rank], at) == total_watts(schedules[..rank + 1], at)
      } by {
        prove schedules[dropped].watts_at(at) == 0
      }
    }
  }
}

pub proof fn steady_is_shed_only_in_cuts(
  appliances: [Appliance],
  schedules: [Schedule],
  outlook: Outlook,
  timeline: Timeline,
  rank: Int,
  at: Int,
) {
  require get_all_they_can(appliances, schedules, outlook, timeline), 0 <= rank < schedules.size
  require appliances[rank] is :steady(_), schedules[rank].slots.get(at) is some(:shed(_))

  claim outlook.is_cut(at)
}
