# Notes

## Rules that must always hold
*Now* is `minutes_gone` after `start`. The first slot begins now, and these hold however short that makes it.

1. In every slot, the sun, the grid and the battery supply exactly the whole watt-hours that my appliances and the charger use, and nothing comes from the grid during a cut.
2. My battery is never drained below its reserve, filled past its capacity, or charged or drained faster than its limits.
3. An optional load never uses energy that an essential one is planned to use, or the remainder left to an essential steady load that goes short.
4. A wash runs from start to finish, without a gap and inside its window, or doesn't start. One that's *under way*, with `minutes_done` above 0, is held to rule 10 instead, and its window doesn't count.
5. Nothing is dropped that could have run on what the more important loads leave, and whatever is moved or dropped comes with a reason. A quota can't run in a slot that I've ruled out by `off_battery`.
6. An essential cycle or quota that's dropped costs nothing. In the slots of the first 366 days that both plans have, the battery and every other appliance do just what they would if I hadn't listed it.
7. In those same shared slots, my optional loads never change what an essential one does.
8. A quota is on only inside its window, and takes no more slots once it has its minutes, so it never gets a whole slot more than it asked for. It goes short only if no other allowed slot could be added to those it has, apart from any that `off_battery` rules out.
9. A quota never runs in a cut while an allowed slot with the grid goes unused. With `off_battery`, it never makes the battery give more in a slot than the higher ranks alone would.
10. A cycle under way is either on from now until what's left is over, without a gap and with no minute planned short, or is dropped and never on.
11. A plan counts only the time from now on. No minute that has gone uses energy, charges the battery, brings a cut or counts toward a quota.

## Other rules
- The slots' boundaries are counted from `start`. The first slot ends where it would have with no minutes gone, and the charge that's given is the charge now.
- The first slot's loads and the battery's limits count just its remaining minutes. Its forecast is given for the whole slot, and it gets its share by minutes, rounded down. An outage or a wanted period that's over by now doesn't touch it.
- A slot that an outage touches, even for a second, is planned without the grid. A steady load is planned for the whole of each slot that it's wanted in.
- A slot's total load rounds up to a whole watt-hour, and the battery's limits round down. That costs up to a watt-hour a slot, which is nearly 60 W in one-minute slots, or in the first slot's last minute. So a load somewhat under the power limit can be refused.
- The plan goes on past the forecast, with no sun, until the last outage is over, so one that ended between `start` and now still gives it a slot. It also goes on until each cycle could finish from its preferred start and from a start after the last outage, as far as its window allows. So adding dark slots to the forecast changes no cycle's start in the first 366 days.
- For a cycle under way, the plan goes on only until what's left would be over, even if it's dropped. It doesn't go on for one with nothing left.
- The plan goes on to the end of each quota's last allowed slot, whatever its minutes. It doesn't go on for a quota that has none.
- The plan doesn't go on for a start that's more than 366 days after `start`, rounded up to a slot. A cycle that has no earlier one is dropped as `outside_window`, unless the forecast reaches it.
- The plan doesn't go on for a steady load, whose outcome is about the plan's slots only. Energy is kept only for the times at which essentials are listed as wanted.
- A request is refused if an outage or a quota's window ends more than 366 days after `start`, `minutes_gone` is negative or isn't less than a slot, a slot or a stage isn't from 1 to 1,440 minutes, a cycle has no stages, a period ends before it starts, or a power, an energy, a quota's minutes or a cycle's `minutes_done` aren't from 0 to a billion.
- Losses are left to the caller, who gives the battery's energy as what reaches the sockets, and lists the inverter's own draw as an essential load.
- The only power limits are the battery's. The grid carries any load, and in a cut the sun adds to what the battery can give, as if it shone evenly through the slot.
- Essentials that are too much for the battery are served in rank order, and the request isn't refused for it.
- The battery isn't used to cut the bill. It never discharges while the grid is on, and nothing is exported.
- The sun serves the loads first, and then the battery. Optional loads may use it even while the battery is below its reserve, unless that charge is kept for an essential one.
- The grid charges the battery as early as it can, up to the capacity less `solar_headroom_wh`, and at least to the reserve. It charges above that only as far and as late as the cuts need.
- A battery that starts below its reserve is accepted, and gives nothing until it's back above it.
- A steady load that can't have all of its slots gets the earliest that fit. It may go off and on again.
- Where an essential steady load is shed for lack of energy, the battery ends that slot as full as the essentials alone could leave it. That holds even if it never gets a whole slot, or a cycle is dropped there too. Nothing is kept for one that's shed for the power limit.
- Nothing is kept for an essential cycle or quota that's dropped, whatever the reason, though it may lengthen the plan. An essential quota's planned slots count in `kept_wh`, but no remainder is kept if it goes short.
- A cycle starts on a slot boundary that hasn't passed, and its preferred start rounds to the nearest boundary. If that one has passed, it's outside the plan. Each slot is planned at the highest power of the stages in it.
- A cycle takes the start that drains the battery least, then the one with the least load in cuts, then the nearest to its preferred start, and then the earlier. So it moves out of a cut even if the battery or the sun could carry it. But if it could run at the allowed start nearest its preferred one, it stays there where moving would leave the battery emptier. To hold it in place, narrow its window.
- A moved or dropped cycle's reason is the first obstacle at its preferred start. If that start is outside its window or the plan, a dropped cycle's is that of the nearest start inside them.
- What's left of a cycle under way is its stages, less their first `minutes_done` minutes. That's laid out from now, with each slot at the highest power that's left in it.
- A cycle under way carries on from the first slot as `as_wanted`, whatever its window and preferred start, and is never `moved`. If what's left can't be carried from there, it's `dropped` for the first obstacle, and shed in those slots. If nothing is left, it's `as_wanted`, and off in every slot.
- In each list, the cycles under way rank first, in the order they're listed, and then the rest in theirs. An optional one still ranks below every essential, and adds nothing to `kept_wh`. Schedules come back in the request's order.
- A quota is on for all that remains of each slot it takes, at its full power, and counts just those minutes. A slot is *allowed* if what remains of it lies wholly inside the window.
- A slot's *free sun* is the forecast less the higher ranks' energy there, from 0 up to the quota's own energy for a slot. Both energies round up to whole watt-hours. A shortened first slot is ordered by the free sun that it would have if it were whole, but `off_battery` goes by its own energies.
- A quota tries its allowed slots until it has its minutes: those with the grid first, then the most free sun, then the earlier. It takes one that can be carried beside the higher ranks and those it has already taken, leaving `kept_wh` if it's optional. With `off_battery`, a slot in a cut is also refused unless its free sun is the quota's whole energy for that slot.
- A quota with all its minutes is `as_wanted`, and is never `moved`. One that's short is `shortened`, or `dropped` if it's never on. The slots that were refused are shed in the order they were tried, until they'd make up the missing minutes, and the rest are off.
- A quota's slot that `off_battery` rules out is shed as `spares_battery`, whatever else is in its way. Any other has the reason that a steady load of that rank would get after running in the quota's slots that are earlier in time, or `battery_too_low` if that load could have run. The outcome has the earliest shed slot's reason, or `outside_window` if none is shed.
