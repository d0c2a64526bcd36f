# Notes

README.md explains the terms that are used here.

## Rules that must always hold
1. A cabinet's new program is within the ranges of every tray that it holds.
2. A tray earns time toward a stage only while reported conditions meet that stage's needs.
3. Planned moves, delayed or not, never put more trays in a cabinet than it has places, in whatever
   order they're made.
4. A tray is only sent to a working cabinet that can suit it along with the trays that stay there. None
   is in `moves` to, or is let into, a cabinet that has been away from its program for an unbroken hour.
5. A tray that has to move is never left off the list, even if there's nowhere to put it. That includes
   an unfinished one whose cabinet's reports have earned it nothing for two hours, under a program that
   suits it.
6. Only a cabinet reports its own conditions, only botanists set stages, and only technicians move trays.
7. A list's moves can be made in any order, as long as nothing else has changed in the bank.
8. A cabinet's key is shown once, to the technician who asked for it.
9. A tray whose days or nights were missed for two hours, under a program that suits it, earns nothing
   until they're met again or it's moved.
10. An earlier list never leaves more trays stranded in cabinets that aren't working. A delayed tray
    isn't stranded.
11. A cabinet's hour away from its program never, by itself, costs a tray its reserved place.
12. A tray's spells follow one another with no gap or overlap. Unless the clock was set back, each one's
    three counts add up to its length.
13. Unless its record is partial, a stage's spells hold exactly the time that the tray earned toward it.
14. A closed spell or interruption never changes, and is kept until its tray is deleted.
15. A stage's name and needs, and the number and order of a tray's stages, never change. Setting one
    stage's hours changes no other stage's hours, and no other tray.
16. A request that's refused changes nothing.
17. A cabinet whose bad time has added up to four hours is out of service until a technician returns it.
18. A cabinet that reports a fault is `failed`.

## Other rules that a user would notice

### Programs
- A program is in the middle of the ranges that its trays share. It also suits trays that are on
  their way, if it can. An empty cabinet that expects none runs the middle of its own limits.
- Every cabinet is taken to control and measure all five conditions.
- A range that's left out allows anything, so a stage that needs darkness has to say so, and so does
  a cabinet that has no lamps.
- A finished tray keeps its place, and its last stage's ranges, until it's taken out.

### Earning time
- A stage that allows 8 to 12 hours of day needs day for the first 8 after dawn, and night after the
  12th. Either will do in between. Time spent changing temperature outside the ranges earns nothing.
- A gap between reports can't be filled in afterward.
- A report that's refused counts as no report, so trays earn across it, within the 15 minutes.
- Reports are timed by the server's clock as they arrive. If it's set forward, the step is earned like any
  other time, within the 15 minutes.
- The program that has to suit a tray is the one that its cabinet was last sent. If that doesn't, but the
  reading is good, the next report can still earn the time since.
- The two hours that hold a tray back run from one missed report to another, both while it needs day,
  or night, and on the same day or night. They run on through a silence. A report that meets its needs
  as a day, or a night, earns nothing itself, and the tray earns from then on. That can be in the hours
  when either will do. Any move clears both, even one to the bench.
- Bad conditions pause a stage, and don't restart it. No time carries over to the next stage.
- A tray that's moved earns again from its cabinet's first good report after it arrives.
- A tray goes on earning in a cabinet that's out of service, if the reports meet its needs.
- The two hours to a stall run from the first report that earned nothing to the latest.
- Setting a stage's hours leaves a tray its listed move, and any stall or hold.
- Good reports while a tray was finished don't count toward a stall, if it's then given more hours.

### Time away from a program
- Unbroken time away runs on through a silence, so two bad reports a day apart are a drift.
- A report at most 15 minutes after the one before adds that gap to its cabinet's bad time if it's away
  from the program, and otherwise takes the gap off. A longer gap changes nothing, and nor does a negative
  one. Bad time starts at zero, even for a cabinet that was stored without it.
- A cabinet that has been away for an unbroken hour stays closed to trays even if the clock is set back. It
  stays `working`, and the hour alone lists none of its trays.
- Ending an outage clears both bad time and unbroken time away. The end of a silence clears nothing, and
  nor does returning a cabinet that's already in service.

### Plans
- Free places go first to trays in cabinets that aren't working, then diverged ones, then those that
  have stalled, and last to the bench.
- A stalled tray in a cabinet that isn't working is listed as `cabinet_not_working`.
- For the rest of a stage, a cabinet where a tray has stalled is its last resort. If only such cabinets can
  take it, it tries them in turn.
- When a cabinet diverges, the trays that its old program doesn't suit leave, unless moving the others
  takes fewer moves or is the only way to place them all. A tray that has stalled leaves either way, so
  its move isn't counted.
- Even where a diverged cabinet could take a tray, a plan sends it none if it might leave its old program
  partway through the list: if no tray that the program suits is sure to stay, or if one that it doesn't
  suit could share another program with those that stay.
- A tray keeps its destination from plan to plan while it can, but one on the bench may lose it to a
  tray from a cabinet. Reservations don't expire, and are revised at each plan.
- Moves give way if keeping them all would strand more trays in cabinets that aren't working than a list
  made from scratch would. Even a rescue may. The ones that are in nobody's way are kept.
- A listed move is dropped once it has no cause, as when an outage ends or the tray that was in the way
  finishes. The other moves from that cabinet are then planned afresh, and may go somewhere else. But a
  delayed tray that still has to move keeps its place.

### Moving a tray
- A move that isn't on the list is accepted if the cabinet is working, isn't an hour away from its
  program, has an unreserved place and can suit the tray along with those that it expects.
- A move that a cabinet can't take gets 409 with the first of these that applies: `cabinet_not_working`,
  `cabinet_off_program`, `cabinet_full` and `no_shared_program`.
- A request that leaves a tray where it is gets 204, whatever its cabinet's state, and changes nothing. It
  opens no spell, and doesn't restart the two hours toward a stall or a hold.
- An unfinished tray that's taken out keeps its progress and its reserved place, even a delayed one. It's
  listed to be put back until it's deleted.

### Records
- What's left over as a stage ends is lost time.
- A report that ends a stage belongs to the spell that it closes.
- An interruption runs on across any moves. If a finished tray is given more hours, any interruption runs
  from the report that finished it.
- The record of a tray that's older than records lacks what its first report earns. An interruption can
  start at that report, and no earlier. If the report ends a stage, it's in a spell of no length.
- A tray that finished before there were records gets no spells unless it's given more hours. On the
  bench, its record then starts at its next move. In its cabinet, it starts at the first report that was
  kept for it.
- `was_in` goes by name, so it finds a cabinet that has been deleted, and can't tell it from a new one
  of that name. An open spell reaches up to now, so it doesn't touch a period that's still to come.

### Requests
- A cabinet's JSON may have comments and trailing commas, and repeat any name but a report's three. NaN
  and Infinity are read as null.
- Reports, faults and plans ignore an `idempotency-key`, so that none is lost and no reply is stale. A
  fault that's sent again after a repair fails its cabinet again.
- A fault's description replaces any earlier one, even if it's empty. A byte that isn't UTF-8 is kept as
  U+FFFD.
- Someone who's both a botanist and a technician needs two tokens. One that's in both lists is a
  botanist's.
