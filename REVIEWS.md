# Reviews

## 2027-01-07, at 1358d0e

**No bug found.**

### What was tried
- **On the built program:** each route as a stranger and in each role; odd hours, stage numbers, readings,
  filters and labels; repeats; 20 callers at once; a kill and a restart; a label deleted and used again;
  and data that was cut short, in use or behind a link.
- **At full size:** 200 cabinets and about 60,000 trays, some of the largest kind, with up to 140 cabinets
  failing in two waves. No plan took over 1.3 s. A list's 50,000 moves were all accepted, shuffled. After
  a real hour of reports, 127 cabinets had diverged, and following the lists gave each a program again.
- **On a simulated clock:** the cases below, and 150,000 drawn banks, each planned before and after a
  cabinet failed or came back. No tray was stranded while an untroubled cabinet could take it.
- **Not tried:** data from earlier releases, and setting the clock back.

### For the owner to decide
Each of these was seen, and follows README.md or NOTES.md, but could hurt a user. The worst is first.
*Cold* is a stage that needs about 5 °C.

1. **A finished tray that goes on has a record without the heat that it went through.** A tray finishes
   1 hour of cold. Its cabinet reports 40 °C for 80 minutes, and then 5 °C, and the stage is set to 2
   hours. It finishes again with readings of 5 to 5 °C, nothing lost and no interruption. The only sign
   is 6,000 unknown seconds. Conversely, one that waits three hours at 5 °C gets an interruption. Should
   the reports that arrive while it's finished be kept?
2. **A stage of warm days and cold nights can finish at a steady 5 °C.** With `day_hours` of 0 to 12, it
   lost no time to speak of and had no interruption, though the cabinet was marked `drifted`. With 8 to
   12, it finished in a cabinet that reported only at night, with two interruptions. Five single warm
   readings a day also let it earn every night, in a cabinet that stayed `working`.
3. **A cabinet at 60 °C is offered as a refuge.** It had reported that for 110 minutes, under a program
   of 5 °C. A plan sent it a withdrawn cabinet's cold tray, and the move was accepted.
4. **`interrupted=true` misses trouble at the start of a stage.** A tray ended its cold stage, spent 24
   hours at 40 °C, and then earned its warm one. It had no interruption, since that stage had yet to
   earn. Its spell does show the heat and the lost day.
5. **Whether slow seed can have another week depends on who acts first.** A plan lists a tray to be taken
   out as soon as it finishes. Once it's out, more hours get 409 `tray_finished`, so the botanist has to
   start again. If the botanist is first, a technician with the old list still gets 204 for taking it
   out, with no warning that it's now unfinished.
6. **A test can't be stopped on the spot.** Setting 1 hour, for a tray that has earned just over that,
   gets 409 `hours_already_earned`. This and the 409 above are the open questions in NOTES.md.
7. **Two stuck cabinets strand all their trays.** Each had a warm and a hot tray under a cold program, and
   seven free places. Four hours on, the plan had no moves, though one swap would suit all four.

### What's called proved
These slips were planted in a copy, and `stet prove` passed with all of them. README.md now says where the
proofs stop.
- A report returns a failed cabinet to service. Tests catch it.
- A list has an unfinished tray taken out as finished. Tests catch it.
- Taking a tray out closes its spell at the last report, and not at the move. Tests catch it.
- Putting a tray where it already is costs it the time since its last report. Tests catch it.
- The same request restarts the two hours toward a stall, or toward a hold. **`stet test` passes too.**

## 2027-01-07, at 0271928

A second review, of what the first didn't try. **Two small bugs found.** *Cold* is a stage that needs about 5 °C.

### Bugs
1. **A new cabinet's fault is lost if a deleted one of that name used the same `idempotency-key`.** It takes
   keys that repeat, as from a counter, within a day.
   - **Input:** cabinet A sends `POST /cabinets/A/faults` with `{"description": "compressor"}` and
     `idempotency-key: 1`. A technician deletes A and adds a new A, which gets its own key. That reports
     once, and then sends the same fault with the same header.
   - **Right answer:** the new A is `failed`. It's another cabinet, and this is its first fault.
   - **What happened:** it got 204, stayed `working`, and the next plan sent it a tray. With another
     description it got 409 `key_reused`, and also stayed `working`.
2. **An interval in which the clock is set back can earn time.** It earns less than really passed, so no seed
   is harmed, and the owner may prefer the program's rule to the note's.
   - **Input:** a cold tray is earning. Five minutes after a report, the clock is set back two minutes, and
     the cabinet reports 5 °C.
   - **Right answer:** nothing more is earned. NOTES.md says "If it's set back, that interval earns nothing."
   - **What happened:** `earned_seconds` went from 600 to 780.

### What was tried
- **Earlier releases and the clock:** 40 drawn banks, passed through a drawn choice of four earlier releases
  and then this one, in scratch builds with a clock that could be set. In half, it was set back by up to 25
  hours. No upgrade changed a tray or a cabinet, no request got a 5xx, every listed move was accepted, no record
  had a gap, and nothing that was closed changed.
- **On the built program:** writes repeated under an `idempotency-key`; malformed reports and faults; readings
  of 30,000 digits; and paging through a filter while trays are deleted.
- **At full size:** about 190 plans, for up to 85,000 trays, with long labels, thousands of different needs, and
  cabinets that failed while others had diverged. None took over 2.3 s. Nor did any report, when 16 cabinets
  of 500 of the largest trays reported at once.
- **On a simulated clock:** bug 2, and gaps 1 to 4 below. Gaps 6 and 8 were seen in the scratch builds.
- **Not tried:** a full disk, running out of memory, backups, and going back to an earlier release.

### For the owner to decide
Each of these was seen, and could hurt a user. They add to the first review's seven, and the worst is first.

1. **A tray can be at 40 °C nine tenths of the time, with no warning.** For 24 hours, its cabinet sent two
   reports of 5 °C in every 110 minutes, and 40 °C in the rest. The cabinet stayed `working`, no plan listed
   the cold tray, and it had no interruption. Only its spell shows the heat, and 22 hours lost. Should bad time
   add up, even if it's never two unbroken hours?
2. **One stranded tray closes a cabinet that could be a refuge.** A can run only 0 to 10 °C, and its one tray
   has gone on to a warm stage. It's running 5 °C, with nine free places. When B failed, B's cold tray was
   stranded, and moving it to A by hand got 409 `no_shared_program`. NOTES.md could be read as allowing that
   move, since such a cabinet "can still take trays that its old program suits".
3. **Setting the clock back revives a dead cabinet.** One had been silent for 90 minutes when the clock went
   back two hours. It was `working` again with no report, its tray left the list, and another was sent to
   it. That move was still accepted 55 minutes later.
4. **A clock that was briefly fast spoils a record for good.** It ran a day fast for ten minutes, in which a
   tray was moved. The tray kept an interruption of 24 hours that never happened. After the clock was put
   right, the tray spent an hour in C, but that spell is dated the next day, so `was_in=C` for that hour
   finds nothing.
5. **Bad news in the wrong shape isn't heard.** A report of 40 °C gets 400 if its humidity is null, as from a
   broken sensor, or it has one more field. So does a fault with no description, one more field, or a degree
   sign that isn't UTF-8. The cabinet that sent the fault stays `working`.
6. **`interrupted=false` vouches for trays that are older than records.** One had started to earn before the
   upgrade. It then spent six hours at 40 °C, and earned again. Another's cabinet was silent from the upgrade
   on. Neither has an interruption, `was_in` doesn't find the second, and the list doesn't show `is_partial`.
7. **A misspelled filter matches every tray.** `GET /trays?interupted=true` and `?was-in=A` get 200 and the
   whole list, though a blank filter is refused.
8. **More hours for a finished tray can't be taken back.** One that had finished its 1 hour was given 100 by
   mistake. Setting 1 again, at once, got 409 `hours_already_earned`.
