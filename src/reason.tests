test Reason.explain {
  :outside_window       => "it wouldn't fit in the time allowed"
  :over_power_limit     => "it needs more power than the battery can give"
  :battery_too_low      => "the battery would fall below its reserve"
  :kept_for_essentials  => "the energy is kept for essential loads"
  :kept_for_higher_rank => "the energy is kept for a more important load"
  :spares_battery       => "that spares the battery"
}
