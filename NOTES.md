# Notes

## Rules that must always hold
*Now* is `minutes_gone` after `start`, and these hold however short that makes the first slot.

1. In every slot, the sun, the grid and the battery supply exactly the whole watt-hours that my appliances and the charger use, and nothing comes from the grid during a cut.
2. My battery is never drained below its reserve, filled past its capacity, or charged or drained faster than its limits.
3. An optional load never uses energy that an essential one is planned to use, or the remainder left to an essential steady load that goes short. In the slots of the first 366 days that both plans have, listing it changes nothing that an essential one does.
4. An essential cycle or quota that's dropped costs nothing. In those same slots, the battery and every other appliance do just what they would if I hadn't listed it.
5. A cycle is on to its end, without a gap and with no minute planned short, or is dropped and never on. It runs inside its window, unless it's *under way*, with `minutes_done` above 0, and then it runs from now.
6. Nothing is dropped that could have run on what the more important loads leave, and whatever is moved or dropped comes with a reason. A quota goes short only if no other allowed slot could be added to those it has, apart from any that `off_battery` rules out.
7. A quota is on only inside its window, and takes no more slots once it has its minutes, so it never gets a whole slot more than it asked for.
8. A quota never runs in a cut while an allowed slot with the grid goes unused. With `off_battery`, it never makes the battery give more in a slot than the higher ranks alone would.
9. A plan counts only the time from now on. No minute that has gone uses energy, charges the battery, brings a cut or counts toward a quota.

## Other rules

### Requests and the plan's length
- Besides the cases in README.md, a request is refused if `minutes_gone` is negative or isn't less than a slot, a slot or a stage isn't from 1 to 1,440 minutes, a cycle has no stages, a period ends before it starts, or a power, an energy, a quota's minutes or a cycle's `minutes_done` aren't from 0 to a billion.
- Past the forecast, the plan has no sun. It goes on until the last outage is over, even one that ended between `start` and now, and to the end of each quota's last allowed slot, whatever its minutes.
- It also goes on until each cycle could finish from its preferred start and from a start after the last outage, as far as its window allows. For one under way, that's just until what's left would be over, even if it's dropped.
- It doesn't go on for a start that's more than 366 days after `start`, rounded up to a slot. A cycle that has no earlier one is dropped as `outside_window`, unless the plan reaches it anyway.
- It doesn't go on for a steady load, whose outcome is about the plan's slots only. Energy is kept only for the times at which essentials are listed as wanted.
- Schedules come back in the request's order.

### Energy
- The battery's limits round down to whole watt-hours, and so does the first slot's share of its forecast. With loads rounding up, a load that's nearly 60 W under the power limit can be refused in a one-minute slot, or in the first slot's last minute.
- The grid carries any load. The battery never discharges while the grid is on, and nothing is exported.
- The sun is taken to shine evenly through a slot. It serves the loads first, and then the battery.
- The grid charges the battery as early as it can, up to the capacity less `solar_headroom_wh`, and at least to the reserve. It charges above that only as far and as late as the cuts need.
- A battery that starts below its reserve is accepted, and gives nothing until it's back above it. Optional loads may use the sun meanwhile, unless that charge is kept for an essential one.
- `kept_wh` is the least charge from which the essentials get all that's planned for them, and their remainders. Where an essential steady load is shed for lack of energy, its remainder is all that the essentials alone could leave in the battery, even if it never gets a whole slot. None is kept for one that's shed for the power limit, or for a cycle or a quota.

### Steady loads and cycles
- A steady load is planned for the whole of each slot that it's wanted in, even for a second. If it can't have them all, it gets the earliest that fit, and may go off and on again. Its reason is the first obstacle in its way.
- A cycle's preferred start rounds to the nearest boundary. If that one has passed, it's outside the plan.
- A cycle moves out of a cut even if the battery or the sun could carry it, and the reason is then `spares_battery`. Otherwise a moved or dropped cycle's reason is the first obstacle at its preferred start. If that start is outside its window or the plan, a dropped cycle's is that of the nearest start inside them.
- Cycles under way keep their listed order among themselves. One is `as_wanted`, even with nothing left, or else is `dropped` for the first obstacle and shed in the slots that it needed.

### Quotas
- A slot is *allowed* if what remains of it lies wholly inside the window. A quota that takes it is on for all of that, at its full power. It takes each in turn that can be carried beside the higher ranks and those it already has.
- A slot's *free sun* is the forecast less the higher ranks' energy there, from 0 up to the quota's own energy for a slot. Both energies round up to whole watt-hours. A shortened first slot is ordered by the free sun that it would have if it were whole, but `off_battery` goes by its own energies.
- A quota with all its minutes is `as_wanted`, and is never `moved`. One that's short is `shortened`, or `dropped` if it's never on. The slots that were refused are shed in the order they were tried, until they'd make up the missing minutes, and the rest are off.
- A slot that `off_battery` rules out is shed as `spares_battery`, whatever else is in its way. Any other has the reason that a steady load of that rank would get after running in the quota's slots that are earlier in time, or `battery_too_low` if that load could have run. The outcome has the earliest shed slot's reason, or `outside_window` if none is shed.
