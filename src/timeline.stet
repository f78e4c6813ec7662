// Divides the caller's time into slots of equal length, of which the first may be partly gone.

import ./units { Minutes, WattHours }

// Seconds since 1970, as C's `time` gives them, up to the end of the year 9999.
pub type Time = Int where 0 <= it <= 253_402_300_799

// From `start` up to, but not including, `end`.
pub data Period { start: Time, end: Time } where start <= end

// How much of the first slot has passed.
pub type MinutesGone = Int where 0 <= it < 1440

pub data Timeline {
  // The boundary that the slots are counted from, which is the request's `start`.
  origin: Time,
  slot_minutes: Minutes,
  minutes_gone: MinutesGone = 0,
  // The first slot's forecast for the whole of it, which can't be worked out again from the rounded
  // share in its `Conditions`.
  first_forecast_wh: WattHours = 0,
} where minutes_gone < slot_minutes

// A function that's followed by its spec twin claims to agree with it. The plan's claims use the
// twins, so don't merge a pair, or one slip would change both.

pub fn Timeline.now(self) -> Int {
  claim result == @present()

  @origin + @minutes_gone * 60
}

pub spec fn Timeline.present(self) -> Int { @origin + @minutes_gone * 60 }

pub fn Timeline.start_of(self, slot: Size) -> Int {
  claim result == @span(slot).0

  @origin + max(slot * @slot_minutes, @minutes_gone) * 60
}

// When the slot begins and ends. The first begins now, and the others stay where they are.
pub spec fn Timeline.span(self, slot: Int) -> (Int, Int) {
  boundary = @origin + slot * @slot_minutes * 60
  (max(boundary, @present()), boundary + @slot_minutes * 60)
}

pub fn Timeline.minutes_in(self, slot: Int) -> Minutes {
  claim result == @length(slot)

  if slot == 0 { @slot_minutes - @minutes_gone } else { @slot_minutes }
}

pub spec fn Timeline.length(self, slot: Int) -> Minutes {
  claim if slot >= 0 { result * 60 == @span(slot).1 - @span(slot).0 }

  if slot == 0 { @slot_minutes - @minutes_gone } else { @slot_minutes }
}

pub fn Timeline.touches(self, slot: Size, periods: [Period]) -> Bool {
  claim result == @overlaps(slot, periods)

  (start, end) = (@start_of(slot), @origin + (slot + 1) * @slot_minutes * 60)
  periods.any(period => max(period.start, start) < min(period.end, end))
}

// Whether any of the periods shares at least a second with the slot.
pub spec fn Timeline.overlaps(self, slot: Int, periods: [Period]) -> Bool {
  (start, end) = @span(slot)
  any period in periods {
    period.start < period.end and period.start < end and start < period.end
  }
}

// Returns the slot that holds `time`, which is negative if that's before the origin.
pub fn Timeline.slot_at(self, time: Int) -> Int {
  claim @origin + result * @slot_minutes * 60 <= time < @origin + (result + 1) * @slot_minutes * 60

  (time - @origin).floor_div(@slot_minutes * 60)
}

// Returns the slot whose boundary is nearest to `time`, or the later of two.
pub fn Timeline.nearest_slot(self, time: Time) -> Int { @slot_at(time + @slot_minutes * 30) }

// Returns how many slots have their boundaries before `time`.
pub fn Timeline.slots_before(self, time: Int) -> Size {
  claim @origin + result * @slot_minutes * 60 >= time
  claim result == 0 or @origin + (result - 1) * @slot_minutes * 60 < time

  max(time - @origin, 0).ceil_div(@slot_minutes * 60)
}
