# Reviews

## 2027-01-07, of 6a44a04

**No bug was found.** Some documented rules could still hurt a family, and are listed below for the owner.

### What was tried
All of it went through the C interface of a release build.
- The eight cases of the ticket on cycles under way, README.md's example and the demo give the stated answers.
- A second model, written in Python from NOTES.md, matched every field of 200,000 random plans. They had all three kinds of appliance, slots from 1 to 1,440 minutes, times a second either side of a boundary, ties, empty and overlapping periods, loads from 0 W to a billion, and the year 9999.
- Bad minutes, a cycle with no stages, an unknown kind and a bad bool are refused with a status. A request in read-only memory works. Nothing leaks over 300,000 good and bad calls, or when each allocation fails in turn, and valgrind is quiet.
- With 30 appliances, a week of one-minute slots takes up to 0.2 seconds, and a year of 15-minute slots under 1. A year of one-minute slots takes 1 to 11 seconds, and 14 for three loads that each have a period in every hour.
- Planning again partway through a cycle, a quota and an evening, which found most of what follows.

### For the owner to decide
These follow the rules as written, and the worst is first. Slots are 30 minutes, and there's no sun, unless a case says otherwise. The battery and the *wash* are the ticket's: 2,560 Wh and full, with a reserve of 500 Wh and 2,400 W out, and 2,000 W for 20 minutes, 200 W for 50 and 600 W for 10.

1. **Should a cycle be stopped for a cut that it would finish before?** The cut is from 18:00 to 20:00, and an essential cycle of 3,000 W for 60 minutes starts at 16:50, `as_wanted`. Plan again at 17:48 with 58 minutes done, and it's `dropped` as `over_power_limit`. The grid is on, and it would have finished ten minutes before the cut, but its last slot now touches that. Slots of 15 minutes do the same. The optional wash is likewise dropped at 17:45 with 5 minutes left, beside an essential 500 W and a cut from 18:00 to 22:00.
2. **Should planning again drop a wash when nothing has drifted?** The cut is from 18:00 to 20:00, the charge is 1,900, and the wash's window is from 18:00 to 19:30. At 18:00 it's `as_wanted`. At 18:01, with 1 minute done and the 1,867 Wh that this leaves, it's `dropped` as `battery_too_low`. What's left really needs 900 Wh of the 1,367 above the reserve, but is planned as 1,400. It's also dropped at 18:15, with 15 done and 1,400 Wh.
3. **Should the television get the dinner's energy when the slots don't line up?** The cut is from 18:00 to 22:00, with an optional 400 W throughout. An essential dinner is 1,500 W for 60 minutes, with a window from 20:00 to 21:00. Planned at 18:00, the dinner runs and 2,000 Wh is kept. Planned at 18:07, it's `dropped` as `outside_window`, so nothing is kept and the television stays on. At 20:00 it fits its window again, but 1,760 Wh is left, and it's `dropped` as `battery_too_low`. Each plan keeps SPEC.md's rule on optional loads, and the evening breaks it. README.md advises a spare slot in the window.
4. **Should an optional wash under way outrank the essentials?** This is the open question in NOTES.md. The cut is from 18:00 to 20:00, the charge is 1,000, and the wash has 20 minutes done. Alone it finishes. Beside an essential 120 W it's `dropped` as `battery_too_low`. The ticket's "wherever it's listed" would finish the wash, and SPEC.md would keep the fridge on, as the program does.
5. **Should `off_battery` push a lower rank onto the battery?** A one-hour slot in a cut has 700 Wh of sun. A steady 700 W alone takes nothing from the battery. List a 700 W quota with `off_battery` above it, and both run, and the battery gives 700 Wh.
6. **Should a quota lose its last minutes to planning again?** There's no cut, and a geyser is owed 30 minutes by 17:00. At 16:30 it's on. Plan again at 16:35 with 25 owed, and it's `dropped` as `outside_window`, since no whole slot is left.
7. **Should a wash that runs long be switched off?** With 80 minutes done, it's `as_wanted` and off, as the ticket asks. A daemon that counts by the clock then switches off a machine that took longer than its stages say, and README.md doesn't warn of that.
