// Places the essential loads, and keeps back from the optional ones what they need, along with the
// remainders that were too small to run them.

import ./battery { Battery, Conditions }
import ./budget { Budget }
import ./outlook { outlook_of }
import ./ranking { Appliance, get_all_they_can, left_by, place_in_order }
import ./schedule { Schedule }
import ./timeline { Timeline }

// Returns the essentials' schedules, and the budget that they leave for optional loads.
pub fn place_essentials(
  appliances: [Appliance],
  battery: Battery,
  conditions: [Conditions],
  timeline: Timeline,
) -> (List<Schedule>, Budget) {
  spec unloaded = outlook_of(battery, conditions)
  spec left = result.1.outlook()

  claim get_all_they_can(appliances, result.0, unloaded, timeline)
  claim left == left_by(result.0, unloaded).keeping(left.slots.map(slot => slot.kept_wh))
  claim every at, slot in result.1.slots {
    left_by(result.0, unloaded)
      .keeping_all_in(shortages(appliances, result.0, conditions.size))
      .is_least_after(at, slot.kept_wh)
  }

  var budget = Budget.new(battery, conditions)
  schedules = place_in_order(appliances, edit budget, timeline)
  is_short = List.filled_by(conditions.size, at => wants_remainder(appliances, schedules, at))
  prove is_short == shortages(appliances, schedules, conditions.size)
  budget.keep_for_essentials(is_short)
  (schedules, budget)
}

// A steady load can use a remainder for part of a slot, but a cycle runs whole or not at all, and
// none is kept for a quota.
fn wants_remainder(appliances: [Appliance], schedules: [Schedule], at: Size) -> Bool {
  claim result == goes_short(appliances, schedules, at)

  any rank, schedule in schedules {
    appliances[rank] is :steady(_) and schedule.slots[at].lacks_energy()
  }
}

// Whether a steady load is shed in the slot for lack of energy, and not for the power limit.
pub spec fn goes_short(appliances: [Appliance], schedules: [Schedule], at: Int) -> Bool {
  any rank, schedule in schedules {
    appliances.get(rank) is some(:steady(_))
      and schedule.slots.get(at)
        is some(:shed(:battery_too_low | :kept_for_essentials | :kept_for_higher_rank))
  }
}

pub spec fn shortages(appliances: [Appliance], schedules: [Schedule], slot_count: Int) -> [Bool] {
  range_list(0, slot_count).map(at => goes_short(appliances, schedules, at))
}
