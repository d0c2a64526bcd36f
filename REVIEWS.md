# Reviews

## 2027-01-07, at 1358d0e

**No bug found.**

### What was tried
- **On the built program:** each route as a stranger and in each role; odd hours, stage numbers, readings,
  filters and labels; repeats; 20 callers at once; a kill and a restart; a label deleted and used again;
  and data that was cut short, in use or behind a link.
- **At full size:** 200 cabinets and about 60,000 trays, some of the largest kind, with up to 140 cabinets
  failing in two waves. No plan took over 1.3 s. A list's 50,000 moves were all accepted, shuffled. After
  a real hour of reports, 127 cabinets had diverged, and following the lists gave each a program again.
- **On a simulated clock:** the cases below, and 150,000 drawn banks, each planned before and after a
  cabinet failed or came back. No tray was stranded while an untroubled cabinet could take it.
- **Not tried:** data from earlier releases, and setting the clock back.

### For the owner to decide
Each of these was seen, and follows README.md or NOTES.md, but could hurt a user. The worst is first.
*Cold* is a stage that needs about 5 °C.

1. **A finished tray that goes on has a record without the heat that it went through.** A tray finishes
   1 hour of cold. Its cabinet reports 40 °C for 80 minutes, and then 5 °C, and the stage is set to 2
   hours. It finishes again with readings of 5 to 5 °C, nothing lost and no interruption. The only sign
   is 6,000 unknown seconds. Conversely, one that waits three hours at 5 °C gets an interruption. Should
   the reports that arrive while it's finished be kept?
2. **A stage of warm days and cold nights can finish at a steady 5 °C.** With `day_hours` of 0 to 12, it
   lost no time to speak of and had no interruption, though the cabinet was marked `drifted`. With 8 to
   12, it finished in a cabinet that reported only at night, with two interruptions. Five single warm
   readings a day also let it earn every night, in a cabinet that stayed `working`.
3. **A cabinet at 60 °C is offered as a refuge.** It had reported that for 110 minutes, under a program
   of 5 °C. A plan sent it a withdrawn cabinet's cold tray, and the move was accepted.
4. **`interrupted=true` misses trouble at the start of a stage.** A tray ended its cold stage, spent 24
   hours at 40 °C, and then earned its warm one. It had no interruption, since that stage had yet to
   earn. Its spell does show the heat and the lost day.
5. **Whether slow seed can have another week depends on who acts first.** A plan lists a tray to be taken
   out as soon as it finishes. Once it's out, more hours get 409 `tray_finished`, so the botanist has to
   start again. If the botanist is first, a technician with the old list still gets 204 for taking it
   out, with no warning that it's now unfinished.
6. **A test can't be stopped on the spot.** Setting 1 hour, for a tray that has earned just over that,
   gets 409 `hours_already_earned`. This and the 409 above are the open questions in NOTES.md.
7. **Two stuck cabinets strand all their trays.** Each had a warm and a hot tray under a cold program, and
   seven free places. Four hours on, the plan had no moves, though one swap would suit all four.

### What's called proved
These slips were planted in a copy, and `stet prove` passed with all of them. README.md now says where the
proofs stop.
- A report returns a failed cabinet to service. Tests catch it.
- A list has an unfinished tray taken out as finished. Tests catch it.
- Taking a tray out closes its spell at the last report, and not at the move. Tests catch it.
- Putting a tray where it already is costs it the time since its last report. Tests catch it.
- The same request restarts the two hours toward a stall, or toward a hold. **`stet test` passes too.**
