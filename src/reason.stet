// Why a load doesn't run when it was wanted. If several apply in a slot, the first is given.
pub type Reason =
  // The cycle wouldn't start and finish inside both its window and the plan, or the quota's window
  // holds too few minutes of allowed slots.
  | outside_window
  // With the loads that outrank it, it would drain the battery faster than `max_discharge_w`.
  | over_power_limit
  // It would take the battery below its reserve, or leave too little for the quota's own later
  // slots.
  | battery_too_low
  // It would use energy that an essential load needs.
  | kept_for_essentials
  // It would use energy that a more important load in its own list needs later on.
  | kept_for_higher_rank
  // The cycle could have run then, but another time is easier on the battery. Or the quota's
  // `off_battery` rules the slot out, which is given before any other reason.
  | spares_battery

// Returns the reason in words for the family. The text is a constant, so it isn't freed.
export fn Reason.explain(self) -> Str {
  match self {
    :outside_window => "it wouldn't fit in the time allowed"
    :over_power_limit => "it needs more power than the battery can give"
    :battery_too_low => "the battery would fall below its reserve"
    :kept_for_essentials => "the energy is kept for essential loads"
    :kept_for_higher_rank => "the energy is kept for a more important load"
    :spares_battery => "that spares the battery"
  }
}
