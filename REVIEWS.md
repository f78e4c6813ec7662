# Reviews

The owner has settled the questions below. Requests gained `minutes_gone` for 1, 2, 3, 6, 8 and 9, and the other rules stay.

## 2027-01-07, of 6a44a04

**No bug was found.** Some documented rules could still hurt a family, and are listed below for the owner.

### What was tried
All of it went through the C interface of a release build.
- The eight cases of the ticket on cycles under way, README.md's example and the demo give the stated answers.
- A second model, written in Python from NOTES.md, matched every field of 200,000 random plans. They had all three kinds of appliance, slots from 1 to 1,440 minutes, times a second either side of a boundary, ties, empty and overlapping periods, loads from 0 W to a billion, and the year 9999.
- Bad minutes, a cycle with no stages, an unknown kind and a bad bool are refused with a status. A request in read-only memory works. Nothing leaks over 300,000 good and bad calls, or when each allocation fails in turn, and valgrind is quiet.
- With 30 appliances, a week of one-minute slots takes up to 0.2 seconds, and a year of 15-minute slots under 1. A year of one-minute slots takes 1 to 11 seconds, and 14 for three loads that each have a period in every hour.
- Planning again partway through a cycle, a quota and an evening, which found most of what follows.

### For the owner to decide
These follow the rules as written, and the worst is first. Slots are 30 minutes, and there's no sun, unless a case says otherwise. The battery and the *wash* are the ticket's: 2,560 Wh and full, with a reserve of 500 Wh and 2,400 W out, and 2,000 W for 20 minutes, 200 W for 50 and 600 W for 10.

1. **Should a cycle be stopped for a cut that it would finish before?** The cut is from 18:00 to 20:00, and an essential cycle of 3,000 W for 60 minutes starts at 16:50, `as_wanted`. Plan again at 17:48 with 58 minutes done, and it's `dropped` as `over_power_limit`. The grid is on, and it would have finished ten minutes before the cut, but its last slot now touches that. Slots of 15 minutes do the same. The optional wash is likewise dropped at 17:45 with 5 minutes left, beside an essential 500 W and a cut from 18:00 to 22:00.
2. **Should planning again drop a wash when nothing has drifted?** The cut is from 18:00 to 20:00, the charge is 1,900, and the wash's window is from 18:00 to 19:30. At 18:00 it's `as_wanted`. At 18:01, with 1 minute done and the 1,867 Wh that this leaves, it's `dropped` as `battery_too_low`. What's left really needs 900 Wh of the 1,367 above the reserve, but is planned as 1,400. It's also dropped at 18:15, with 15 done and 1,400 Wh.
3. **Should the television get the dinner's energy when the slots don't line up?** The cut is from 18:00 to 22:00, with an optional 400 W throughout. An essential dinner is 1,500 W for 60 minutes, with a window from 20:00 to 21:00. Planned at 18:00, the dinner runs and 2,000 Wh is kept. Planned at 18:07, it's `dropped` as `outside_window`, so nothing is kept and the television stays on. At 20:00 it fits its window again, but 1,760 Wh is left, and it's `dropped` as `battery_too_low`. Each plan keeps SPEC.md's rule on optional loads, and the evening breaks it. README.md advises a spare slot in the window.
4. **Should an optional wash under way outrank the essentials?** This is the open question in NOTES.md. The cut is from 18:00 to 20:00, the charge is 1,000, and the wash has 20 minutes done. Alone it finishes. Beside an essential 120 W it's `dropped` as `battery_too_low`. The ticket's "wherever it's listed" would finish the wash, and SPEC.md would keep the fridge on, as the program does.
5. **Should `off_battery` push a lower rank onto the battery?** A one-hour slot in a cut has 700 Wh of sun. A steady 700 W alone takes nothing from the battery. List a 700 W quota with `off_battery` above it, and both run, and the battery gives 700 Wh.
6. **Should a quota lose its last minutes to planning again?** There's no cut, and a geyser is owed 30 minutes by 17:00. At 16:30 it's on. Plan again at 16:35 with 25 owed, and it's `dropped` as `outside_window`, since no whole slot is left.
7. **Should a wash that runs long be switched off?** With 80 minutes done, it's `as_wanted` and off, as the ticket asks. A daemon that counts by the clock then switches off a machine that took longer than its stages say, and README.md doesn't warn of that.

## 2027-01-07, a second review, of 83c4984

**No bug was found.** Six more questions for the owner are below, and the first could hurt on an ordinary evening.

### What was tried
All of it went through the C interface of a release build, and is what the first review didn't list.
- A daemon followed its plans through 200,000 random days, planning again at every slot boundary. No cycle was broken off, and no optional load cost an essential one a slot. In 65 cases an appliance got less than the first plan gave it. In the five that were read, a lower rank's cycle had got under way, or a cycle chose its start afresh.
- With no cycle under way, 120,000 random plans are the same in every field as those of 331633f, before the ticket. The instructions that they take, counted on two samples, are within 0.3%.
- Splitting, repeating or shuffling the outages, cutting stages into minutes and shifting the clock changed nothing in 60,000 plans. More sun, more charge or another order sometimes serves the essentials worse or better, as README.md's "another arrangement" allows.
- The host's side holds: C++, eight threads on 80 KB stacks mixing good and bad requests under signals, a fork, one heap for 100,000 plans, no heap, a range of heap limits, one list passed as both essential and optional, and an unknown reason to explain.
- Each gap that README.md and NOTES.md name and the first review left, which found what follows.

### For the owner to decide
These follow the rules as written, and the worst is first. The slots and the battery are as above, and it charges at up to 600 W.

8. **Should planning again stop the charging before a cut?** The cut is from 18:00 to 20:00, and the headroom is 1,000 Wh. An essential dinner is 1,500 W for 60 minutes, with the cut as its window and a preferred start of 18:30. At 17:00, with 1,560 Wh, it's `as_wanted`, and the grid charges to 2,000 just in time. Plan again at 17:10 with 1,660, which is ahead of that plan. The dinner is `dropped` as `battery_too_low`, and **nothing is charged**, though 50 minutes of grid would add 500 Wh and it lacks 340. The slot from 17:40 touches the cut, and late charging has no margin. A daemon that plans every 5 or 10 minutes from 16:00 loses the dinner, with slots of 15 minutes or of 30. It keeps it with no headroom, or by planning only on the slot boundaries, but README.md says to plan again "whenever", and its example starts from `time(NULL)`.
9. **Should the fridge be switched off while the grid is on?** The cut is the same, the battery is at its reserve, and a 120 W fridge is essential. At 17:30 it's `as_wanted`, and 300 Wh of charging carries it through the cut. At 17:31 it's shed in every slot, the first too, and nothing is charged in the 29 minutes of grid that are left.
10. **Should a cycle move, for no gain, and push out another essential?** The cut is from 12:00 to 14:00, with 100 Wh of sun at 13:00 only. The first essential is a cycle of 2,000 W for 30 minutes, preferred at 12:00, with the cut as its window. The second is 1,500 W for 30 minutes, with a window from 13:00 to 13:30. Both fit as wanted, as narrowing the first's window shows. But the first is `moved` to 13:00 as `spares_battery`, and the second is `dropped` as `over_power_limit`. The move spares nothing: with the first alone, the battery ends at 1,660 either way.
11. **Should the television get what an essential quota is short of?** The cut is from 18:00 to 20:00, the charge is 2,400, and an optional 400 W is wanted throughout. An essential quota of 2,000 W needs 19:00 to 20:00, and gets one slot of the two. The television runs throughout, and takes 800 of the 900 Wh that would have given it 27 of its last 30 minutes. Listed as a steady load, the same appliance has that kept for it.
12. **Should the power limit count on the forecast sun?** With 300 Wh of sun in a slot of a cut, a 3,000 W load is on, beside a limit of 2,400 W. It's 600 W over whenever a cloud passes, which could trip the inverter and every essential with it.
13. **Should one meter reading refuse the whole plan?** A charge of 2,561 in this battery, or a forecast of -1 Wh, gets a status and no plan. So a daemon whose meter reads a little over when the battery is full has no plan, unless it clamps the reading first.
