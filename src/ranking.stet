// Shares the battery among the appliances, in order of importance.

part proofs/ranking

import ./budget { Budget }
import ./cycle { Cycle }
import ./outlook { Outlook }
import ./quota { Quota }
import ./schedule { Schedule }
import ./steady { Steady }
import ./timeline { Timeline }

pub type Appliance = steady(Steady) | cycle(Cycle) | quota(Quota)

fn Appliance.is_under_way(self) -> Bool { self is :cycle(job) and job.is_under_way() }

// Whether the schedule runs the appliance only in the way that was asked for.
pub spec fn Appliance.is_followed_by(self, schedule: Schedule, timeline: Timeline) -> Bool {
  match self {
    :steady(load) => load.is_followed_by(schedule.slots, timeline)
    :cycle(job) => job.is_followed_by(schedule, timeline)
    :quota(load) => load.is_followed_by(schedule.slots, timeline)
  }
}

// Whether nothing of it is shed or dropped that could have run on what's left, its outcome and its
// reasons are true, and a cycle has the start that it should, and a quota the slots.
spec fn Appliance.gets_all_it_can(
  self,
  schedule: Schedule,
  left: Outlook,
  timeline: Timeline,
) -> Bool {
  opaque

  match self {
    :steady(load) => load.gets_all_it_can(schedule, left)
    :cycle(job) => job.gets_all_it_can(schedule, left, timeline)
      and job.has_right_start(schedule, left, timeline)
    :quota(load) => load.gets_all_it_can(schedule, left, timeline)
      and load.uses_battery_as_last_resort(schedule.slots, left, timeline)
      and load.has_right_slots(schedule.slots, left, timeline)
  }
}

fn Appliance.place(self, edit budget: Budget, timeline: Timeline) -> Schedule {
  spec before = old budget.slots

  claim budget.battery == old budget.battery
  claim result.slots.size == budget.slots.size == before.size
  claim every at, slot in budget.slots { slot.adds_to(before[at], result.watts_at(at)) }
  claim @is_followed_by(result, timeline)
  claim @gets_all_it_can(result, (old budget).outlook(), timeline)

  match self {
    :steady(load) => load.place(edit budget, timeline)
    :cycle(job) => job.place(edit budget, timeline)
    :quota(load) => load.place(edit budget, timeline)
  }
}

pub spec fn total_watts(schedules: [Schedule], slot: Int) -> Int {
  schedules.sum(schedule => schedule.watts_at(slot))
}

// What's left once these schedules have run.
pub spec fn left_by(schedules: [Schedule], outlook: Outlook) -> Outlook {
  outlook.plus(0, range_list(0, outlook.slots.size).map(at => total_watts(schedules, at)))
}

// Each appliance gets what it can of what the ones before it have left, and cycles that are under
// way go first. The schedules are in the order of the list.
pub fn place_in_order(
  appliances: [Appliance],
  edit budget: Budget,
  timeline: Timeline,
) -> List<Schedule> {
  spec before = old budget.slots
  spec outlook = (old budget).outlook()

  claim budget.battery == old budget.battery and budget.slots.size == before.size
  claim every at, slot in budget.slots { slot.adds_to(before[at], total_watts(result, at)) }
  claim are_followed(appliances, result, timeline, before.size)
  claim get_all_they_can(appliances, result, outlook, timeline)
  claim budget.outlook() == left_by(result, outlook)

  var schedules = List.filled(appliances.size, unplaced())
  for round, is_for_under_way in [true, false] {
    invariant budget.outlook() == left_by(schedules, outlook)
    invariant are_placed_until(round * appliances.size, appliances, schedules, outlook, timeline)

    spec first_turn = round * appliances.size
    for rank, appliance in appliances {
      invariant budget.outlook() == left_by(schedules, outlook)
      invariant are_placed_until(first_turn + rank, appliances, schedules, outlook, timeline)

      if appliance.is_under_way() == is_for_under_way {
        schedules[rank] = appliance.place(edit budget, timeline)
      }
    }
  }

  schedules
}

// Stands in for an appliance's schedule until its turn, and draws nothing.
fn unplaced() -> Schedule { Schedule { outcome: :as_wanted, slots: [] } }

pub spec fn are_followed(
  appliances: [Appliance],
  schedules: [Schedule],
  timeline: Timeline,
  slot_count: Int,
) -> Bool {
  schedules.size == appliances.size and every rank, schedule in schedules {
    schedule.slots.size == slot_count and appliances[rank].is_followed_by(schedule, timeline)
  }
}

// An earlier turn is more important. Cycles that are under way have theirs first, in the order of
// the list, and then the rest do.
spec fn turn_of(appliances: [Appliance], rank: Int) -> Int {
  goes_first = appliances.get(rank) is some(:cycle(job)) and job.has_started()
  if goes_first { rank } else { appliances.size + rank }
}

// The schedules of the earlier turns, with empty ones in place of the rest.
spec fn before_turn(turn: Int, appliances: [Appliance], schedules: [Schedule]) -> [Schedule] {
  empty = Schedule { outcome: :as_wanted, slots: [] }
  range_list(0, schedules.size)
    .map(rank => if turn_of(appliances, rank) < turn { schedules[rank] } else { empty })
}

spec fn left_for(
  rank: Int,
  appliances: [Appliance],
  schedules: [Schedule],
  outlook: Outlook,
) -> Outlook {
  left_by(before_turn(turn_of(appliances, rank), appliances, schedules), outlook)
}

// Each schedule is judged by what the earlier turns leave, so a less important appliance is never
// an excuse.
pub spec fn get_all_they_can(
  appliances: [Appliance],
  schedules: [Schedule],
  outlook: Outlook,
  timeline: Timeline,
) -> Bool {
  schedules.size == appliances.size and every rank, schedule in schedules {
    appliances[rank].gets_all_it_can(
      schedule,
      left_for(rank, appliances, schedules, outlook),
      timeline,
    )
  }
}
