# Notes

## Open questions
- **Should the plan model losses?** The brief names none, so it doesn't. The caller gives the battery's energy as what reaches the sockets, and lists the inverter's own draw as an essential load.
- **What if the essentials alone are too much?** They're served in rank order, and the plan says which go without and why. It's never refused for that.
- **Should the battery also cut the bill?** The brief is only about outages, so the battery never discharges while the grid is on, and nothing is exported.

## Rules that must always hold
1. In every slot, the sun, the grid and the battery supply exactly the whole watt-hours that my appliances and the charger use, and nothing comes from the grid during a cut.
2. My battery is never drained below its reserve, filled past its capacity, or charged or drained faster than its limits.
3. An optional load never uses energy that an essential one needs in a later outage.
4. A wash runs from start to finish, without a gap and inside its window, or doesn't start.
5. Nothing is dropped that could have run without hurting something more important, and whatever is moved or dropped comes with a reason.
