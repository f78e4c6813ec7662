// Why a budget's levels give the same answer as going through the whole plan would.

part of budget

import ../outlook { lasts_in_two_parts, lasts_without, same_end }

// The battery lasts from any boundary at which it holds that boundary's level.
proof fn level_lasts(budget: Budget, at: Int, charge: Int) {
  require 0 <= at <= budget.slots.size, charge >= budget.levels[at]
  decreases budget.slots.size - at

  claim budget.outlook().lasts_from(at, charge)

  if at < budget.slots.size {
    level_lasts(budget, at + 1, demand_of(budget.slots[at]).charge_after(budget.battery, charge))
  }
}

pub proof fn budget_lasts(budget: Budget) {
  claim budget.outlook().lasts()

  level_lasts(budget, 0, budget.battery.charge_wh)
}

proof fn level_is_fullest(budget: Budget, boundary: Int) {
  require 0 <= boundary <= budget.cursor
  decreases boundary

  claim budget.levels[boundary] == budget.outlook().fullest(boundary)

  if boundary > 0 { level_is_fullest(budget, boundary - 1) }
}

proof fn level_is_least(budget: Budget, at: Int, charge: Int) {
  require budget.cursor <= at < budget.slots.size
  decreases budget.slots.size - at

  claim budget.outlook().is_enough_after(at, charge) == (charge >= budget.levels[at + 1])

  if at + 1 < budget.slots.size {
    level_is_least(
      budget,
      at + 1,
      demand_of(budget.slots[at + 1]).charge_after(budget.battery, charge),
    )
  }
}

proof fn levels_are_least(budget: Budget) {
  claim every at in budget.cursor..budget.slots.size {
    budget.outlook().is_least_after(at, budget.levels[at + 1])
  } by {
    prove every charge in 0..=budget.battery.capacity_wh {
      budget.outlook().is_enough_after(at, charge) == (charge >= budget.levels[at + 1])
    } by {
      level_is_least(budget, at, charge)
    }
  }
}

// A load at the cursor changes nothing before it.
proof fn starts_fullest(budget: Budget, watts: [Int]) {
  spec loaded = budget.outlook().plus(budget.cursor, watts)

  claim loaded.fullest(budget.cursor) == budget.levels[budget.cursor]
  claim every at in 0..budget.cursor { loaded.broken_limit(at) is none }

  level_is_fullest(budget, budget.cursor)
  level_lasts(budget, 0, budget.battery.charge_wh)
  lasts_in_two_parts(budget.outlook(), budget.cursor)
  prove every at in 0..=budget.cursor { loaded.fullest(at) == budget.outlook().fullest(at) } by {
    same_start(loaded, budget.outlook(), at)
  }
}

// The next level says whether the later slots are in a load's way, and any obstacle rules it out.
proof fn judges_slot(budget: Budget, watts: [Int], at: Int) {
  require budget.cursor <= at < budget.slots.size, every added in watts { added >= 0 }

  spec outlook = budget.outlook()
  spec loaded = outlook.plus(budget.cursor, watts)
  spec charge = loaded.fullest(at + 1)

  claim outlook.is_enough_after(at, charge) == (charge >= budget.levels[at + 1])
  claim outlook.obstacle(loaded, at) is none or not loaded.lasts()

  level_is_least(budget, at, charge)
  lasts_in_two_parts(loaded, at + 1)
  lasts_without(outlook, budget.cursor, watts, at + 1, charge, charge)
}

proof fn clear_load_lasts(budget: Budget, watts: [Int]) {
  spec outlook = budget.outlook()
  spec loaded = outlook.plus(budget.cursor, watts)
  spec end = budget.cursor + watts.size

  require end <= budget.slots.size
  require every at in budget.cursor..end { outlook.obstacle(loaded, at) is none }

  claim loaded.lasts()

  starts_fullest(budget, watts)
  level_lasts(budget, budget.cursor, loaded.fullest(budget.cursor))
  prove watts.size == 0 or outlook.obstacle(loaded, end - 1) is none
  same_end(outlook, budget.cursor, watts, end, loaded.fullest(end))
  lasts_in_two_parts(loaded, end)
}
