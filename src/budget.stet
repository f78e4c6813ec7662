// Admits loads one at a time, and never one that would take energy from a load admitted before it.

part proofs/budget

import ./battery { Battery, Conditions }
import ./outlook { Demand, Outlook, demand_of, outlook_of, same_start }
import ./reason { Reason }
import ./units { Watts }

// `levels` has a charge for each boundary between slots. Up to `cursor`, it's the most that the
// battery can hold by then, and after it, the least that the later slots need. So a new load at the
// cursor is judged from its own slots alone, without going through the rest of the plan.
pub type Budget {
  pub readonly battery: Battery,
  pub readonly slots: List<Conditions>,
  pub readonly levels: List<Int>,
  cursor: Size,
}
  claim @levels.size == @slots.size + 1 and @cursor <= @slots.size
  claim @levels[0] == @battery.charge_wh
  claim every level in @levels { 0 <= level <= @battery.capacity_wh }
  // The battery can carry every load that has been admitted.
  claim every at, slot in @slots {
    demand_of(slot).can_cross(@battery, @levels[at], @levels[at + 1])
  }
  // The levels are exact, so that no load is refused that could have run.
  claim every at in 0..@cursor {
    @levels[at + 1] == demand_of(@slots[at]).charge_after(@battery, @levels[at])
  }
  claim every at in @cursor..@slots.size {
    @levels[at + 1] == least_after(@battery, @slots, @levels, at)
  }
  claim every method { @battery == old @battery and @slots.size == old @slots.size }

// The least charge after a slot that meets the next level, and what's kept.
spec fn least_after(battery: Battery, slots: [Conditions], levels: [Int], at: Int) -> Int {
  if at + 1 >= slots.size { return slots[at].kept_wh }
  gain = demand_of(slots[at + 1]).gain(battery)
  goal = if gain < 0 { max(levels[at + 2], battery.reserve_wh) } else { levels[at + 2] }
  max(slots[at].kept_wh, goal - gain)
}

pub spec fn Budget.outlook(self) -> Outlook { outlook_of(@battery, @slots) }

pub fn Budget.new(battery: Battery, take slots: List<Conditions>) -> Budget {
  require slots.all(slot => slot.load_w == 0 and slot.kept_wh == 0)

  claim result.battery == battery and result.slots == old slots

  var levels = List.filled(slots.size + 1, 0)
  levels[0] = battery.charge_wh
  Budget { battery, slots, levels, cursor: 0 }
}

// Admits a load that draws `watts` in the slots from `first` on, or returns why none of it fits.
pub fn Budget.admit(edit self, first: Size, watts: [Watts]) -> Reason? {
  require first + watts.size <= @slots.size

  claim every at, slot in @slots {
    added = if result is none and first <= at < first + watts.size { watts[at - first] } else { 0 }
    slot.adds_to((old @slots)[at], added)
  }

  claim (old self).outlook().answers(first, watts, result)

  // Only a cut can keep a load out.
  claim result is none or any at in first..first + watts.size { @slots[at].is_cut }

  @seek(first)
  charges = @charges_with(watts) catch reason { return reason }
  for offset, charge in charges {
    @slots[first + offset].load_w += watts[offset]
    @levels[first + offset + 1] = charge
  }

  @cursor = first + watts.size
  none
}

// Returns what `admit` would, but admits nothing.
pub fn Budget.refusal(edit self, first: Size, watts: [Watts]) -> Reason? {
  claim @slots == old @slots
  claim @outlook().answers(first, watts, result)

  @seek(first)
  _ = @charges_with(watts) catch reason { return reason }
  none
}

// Whether a load would leave at least as much charge by starting at `first` as at `other`.
pub fn Budget.leaves_as_much(self, watts: [Watts], first: Size, other: Size) -> Bool {
  require max(first, other) + watts.size <= @slots.size

  claim result == @outlook().leaves_as_much(watts, first, other)

  both_over = max(first, other) + watts.size
  if @fullest_with(first, watts, both_over) < @fullest_with(other, watts, both_over) {
    return false
  }

  // The later slots are the same for both, so the one that's ahead never falls behind.
  prove every count in both_over..=@slots.size {
    @outlook().plus(first, watts).fullest(count) >= @outlook().plus(other, watts).fullest(count)
  }

  true
}

// The most that the battery could hold after the first `count` slots, with one more load.
fn Budget.fullest_with(self, first: Size, watts: [Watts], count: Size) -> Int {
  require count <= @slots.size

  spec loaded = @outlook().plus(first, watts)
  claim result == loaded.fullest(count)

  var charge: Int = @battery.charge_wh
  for at in 0..count {
    invariant charge == loaded.fullest(at)

    slot = @slots[at].plus(watts.get(at - first) else 0)
    prove demand_of(slot) == loaded.slots[at]
    charge = @battery.most_after(slot, charge)
  }

  charge
}

// Sets aside the charge that the loads admitted so far need. In a slot that's marked as short, it
// sets aside all that the battery can hold by then, so that no later load deepens the shortage.
pub fn Budget.keep_for_essentials(edit self, is_short: [Bool]) {
  spec outlook = (old self).outlook()
  require is_short.size == @slots.size
  proved require every slot in @slots { slot.kept_wh == 0 }

  claim every at, slot in @slots {
    slot == Conditions { ..(old @slots)[at], kept_wh: slot.kept_wh }
      and outlook.keeping_all_in(is_short).is_least_after(at, slot.kept_wh)
  }

  for at, short in is_short {
    invariant every other, slot in @slots {
      slot == Conditions { ..(old @slots)[other], kept_wh: slot.kept_wh }
        and slot.kept_wh
          == if other < at and is_short[other] { outlook.fullest(other + 1) } else { 0 }
    }

    if not short { continue }
    @seek(at + 1)
    prove @levels[at + 1] == outlook.fullest(at + 1) by {
      level_is_fullest(self, at + 1)
      same_start(@outlook(), outlook, at + 1)
    }

    @keep_level_after(at)
  }

  @rewind()
  prove @outlook() == outlook.keeping_all_in(is_short)
  spec levels = @levels
  for at in 0..@slots.size {
    // Keeping a level that's already needed changes none of them.
    invariant @levels == levels and every done in 0..at { @slots[done].kept_wh == levels[done + 1] }

    @keep_level_after(at)
  }
}

fn Budget.keep_level_after(edit self, slot: Size) { @slots[slot].kept_wh = @levels[slot + 1] }

// Makes every level after the first the least that the admitted loads need.
pub fn Budget.rewind(edit self) {
  claim @slots == old @slots
  claim every at in 0..@slots.size { @outlook().is_least_after(at, @levels[at + 1]) }

  @seek(0)
  proof levels_are_least(self)
}

// Returns the highest charge after each slot of a load that begins at the cursor.
fn Budget.charges_with(self, watts: [Watts]) -> List<Int> fails Reason {
  require @cursor + watts.size <= @slots.size

  claim if succeeds { result.size == watts.size and @can_follow(watts, result) }
  claim succeeds or any at in @cursor..@cursor + watts.size { @slots[at].is_cut }

  claim if fails reason { @outlook().refuses(@cursor, watts, reason) }
  claim if succeeds { @outlook().plus(@cursor, watts).lasts() }

  spec loaded = @outlook().plus(@cursor, watts)
  proof starts_fullest(self, watts)
  var charges = List<Int>(), charge = @levels[@cursor]
  for offset, added in watts {
    invariant charges.size == offset and @can_follow(watts, charges)
    invariant charge == (charges.last() else @levels[@cursor])
    invariant charge == loaded.fullest(@cursor + offset)
    invariant every done in @cursor..@cursor + offset { @outlook().obstacle(loaded, done) is none }

    at = @cursor + offset
    slot = @slots[at].plus(added)
    drain = -@battery.best_gain(slot)
    charge = @battery.most_after(slot, charge)

    proof judges_slot(self, watts, at)
    prove demand_of(slot) == loaded.slots[at]
      and -drain == demand_of(slot).gain(@battery)
      and charge == loaded.fullest(at + 1)
    if drain * 60 > @battery.max_discharge_w * slot.minutes { fail Reason.over_power_limit }
    if drain > 0 and charge < @battery.reserve_wh { fail Reason.battery_too_low }
    if charge < slot.kept_wh { fail Reason.kept_for_essentials }
    if charge < @levels[at + 1] { fail Reason.kept_for_higher_rank }
    charges.push(charge)
  }

  proof clear_load_lasts(self, watts)
  charges
}

// Whether the battery can carry a new load through these charges, and still meet every old level.
spec fn Budget.can_follow(self, watts: [Watts], charges: [Int]) -> Bool {
  every offset, charge in charges {
    at = @cursor + offset
    before = if offset == 0 { @levels[at] } else { charges[offset - 1] }
    slot = Demand { ..demand_of(@slots[at]), load_w: @slots[at].load_w + watts[offset] }
    slot.can_cross(@battery, before, charge)
      and @levels[at + 1] <= charge == slot.charge_after(@battery, before)
  }
}

fn Budget.seek(edit self, boundary: Size) {
  require boundary <= @slots.size

  claim @cursor == boundary and @slots == old @slots

  while @cursor < boundary {
    @levels[@cursor + 1] = @battery.most_after(@slots[@cursor], @levels[@cursor])
    @cursor += 1
  }

  while @cursor > boundary {
    var least: Int = @slots[@cursor - 1].kept_wh
    if @slots.get(@cursor) is some(next) {
      least = max(least, @battery.least_before(next, @levels[@cursor + 1]))
    }

    @levels[@cursor] = least
    @cursor -= 1
  }
}
