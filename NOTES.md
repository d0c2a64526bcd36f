# Notes

## Rules that must always hold
1. A cabinet's new program is within the ranges of every tray that it holds.
2. A tray earns time toward a stage only while reported conditions meet that stage's needs.
3. Planned moves, delayed or not, never put more trays in a cabinet than it has places, in whatever
   order they're made.
4. A tray is only sent to a working cabinet that can suit it along with the trays that stay there. None
   is in `moves` to, or is let into, a cabinet that has been away from its program for an unbroken hour.
5. A tray that has to move is never left off the list, even if there's nowhere to put it. That includes
   an unfinished one whose cabinet's reports have earned it nothing for two hours, under a program that
   suits it.
6. Only a cabinet reports its own conditions, only botanists set stages, and only technicians move trays.
7. A list's moves can be made in any order, as long as nothing else has changed in the bank.
8. A cabinet's key is shown once, to the technician who asked for it.
9. A tray whose days or nights were missed for two hours, under a program that suits it, earns nothing
   until they're met again or it's moved.
10. An earlier list never leaves more trays stranded in cabinets that aren't working. A delayed tray
    isn't stranded.
11. A cabinet's hour away from its program never, by itself, costs a tray its reserved place.
12. A tray's spells follow one another with no gap or overlap. Unless the clock was set back, each one's
    three counts add up to its length.
13. Unless its record is partial, a stage's spells hold exactly the time that the tray earned toward it.
14. A closed spell or interruption never changes, and is kept until its tray is deleted.
15. A stage's name and needs, and the number and order of a tray's stages, never change. Setting one
    stage's hours changes no other stage's hours, and no other tray.
16. A request that's refused changes nothing.
17. A cabinet whose bad time has added up to four hours is out of service until a technician returns it.
18. A cabinet that reports a fault is `failed`.

## Other rules that a user would notice
- A program is in the middle of the ranges that its trays share. It also suits trays that are on
  their way, if it can. An empty cabinet that expects none runs the middle of its own limits.
- A cabinet is sent no program when none suits all of its trays, and keeps the one that it has.
- Every cabinet is taken to control and measure all five conditions.
- A range that's left out allows anything, so a stage that needs darkness has to say so, and so does
  a cabinet that has no lamps.
- A gap of over 15 minutes between reports earns nothing, and can't be filled in afterward.
- A cabinet's JSON may have comments and trailing commas, and repeat any name but a report's three. NaN
  and Infinity are read as null.
- A report that's refused counts as no report, so trays earn across it, within the 15 minutes.
- Reports are timed by the server's clock as they arrive. If it's set back, that interval is shorter, and
  earns whatever is left of it. If it's set forward, the step is earned like any other time, within the 15
  minutes.
- A stage that allows 8 to 12 hours of day needs day for the first 8 after dawn, and night after the
  12th. Either will do in between. Time spent changing temperature outside the ranges earns nothing.
- A report earns a tray nothing unless the program that its cabinet was last sent suits it. If its
  reading is good, the next report can still earn the time since.
- The two hours that hold a tray back run from one missed report to another, both while it needs day,
  or night, and on the same day or night. They run on through a silence. A report that meets its needs
  as a day, or a night, earns nothing itself, and the tray earns from then on. That can be in the hours
  when either will do. Any move clears both, even one to the bench.
- Bad conditions pause a stage, and don't restart it. No time carries over to the next stage.
- A tray that's moved earns again from its cabinet's first good report after it arrives.
- A tray goes on earning in a cabinet that's out of service, if the reports meet its needs.
- A finished tray keeps its place, and its last stage's ranges, until it's taken out.
- A cabinet is away from its program if it's off by over 2 °C, or 10 points of humidity or light.
  After two unbroken hours of that it has `drifted`. Those run on through a silence, so two bad reports
  a day apart are a drift. It's `silent` after 30 minutes without a report.
- Bad time adds up too. A report at most 15 minutes after the one before adds that gap to its cabinet's
  count if it's away from the program, and otherwise takes the gap off, down to zero. A longer gap changes
  nothing, and nor does a negative one. At four hours the cabinet has `drifted`. The count starts at zero,
  even for a cabinet that was stored without one.
- After one unbroken hour away from its program, counted as for drift, a working cabinet takes no trays
  until a report follows its program, even if the clock is set back. A move into it gets 409
  `cabinet_off_program`, ahead of `cabinet_full` and `no_shared_program`. It stays `working`, and this
  alone lists none of its trays.
- Ending an outage clears the count and the unbroken time, so the cabinet takes trays at once. A silence
  isn't an outage, and returning a cabinet that's already in service clears nothing.
- A cabinet that's `drifted`, `failed` or `withdrawn` stays so until a technician returns it to
  service. One that's `silent`, as a new one is, is `working` again at its next report.
- A tray has stalled once reports have earned it nothing for two hours, under a program that suits it,
  from the first such report to the latest. It's listed until it earns or is moved, as `needs_not_met`
  if its cabinet is working. For the rest of that stage, that cabinet is its last resort. If only such
  cabinets can take it, it tries them in turn.
- When stages diverge, the trays that the old program doesn't suit leave, unless moving the others
  takes fewer moves or is the only way to place them all. A tray that has stalled leaves either
  way, so its move isn't counted. Meanwhile, the cabinet can still take trays that its old program
  suits. A plan sends it none if it might leave that program partway through the list: if no tray that
  it suits is sure to stay, or if one that it doesn't suit could share another program with those that
  stay.
- Free places go first to trays in cabinets that aren't working, then diverged ones, then those that
  have stalled, and last to the bench.
- A tray keeps its destination from plan to plan while it can, but one on the bench may lose it to a
  tray from a cabinet. Reservations don't expire, and are revised at each plan.
- Moves give way if keeping them all would strand more trays in cabinets that aren't working than a
  first list would. Even a move out of such a cabinet may. The ones that are in nobody's way are kept.
  A tray that gives way is sent elsewhere or stranded, and its old move is no longer on the list.
- A listed move is dropped once it has no cause, as when an outage ends or the tray that was in the way
  finishes. The other moves from that cabinet are then planned afresh, and may go somewhere else. But a
  delayed tray that still has to move keeps its place.
- The planner is greedy, and never moves trays out of an untroubled cabinet to make room. So it can
  list a tray as stranded that a technician could fit in by rearranging others, and asking again may
  add a move. For the same reason, it may cancel a move that some rearranging could have kept.
- A move that isn't on the list is accepted if the cabinet is working, isn't an hour away from its
  program, has an unreserved place and can suit the tray along with those that it expects.
- An unfinished tray that's taken out keeps its progress, and is listed to be put back. To abandon it,
  or change more of its stages than their hours, delete it. A cabinet's places and limits can't be
  edited.
- Setting a stage's hours leaves a tray its place, its progress, its listed move and any stall or hold.
  Its next report counts from the one before. Only a report ends a stage, so the current one's new
  hours have to be more than the tray has earned.
- A finished tray that's given more hours goes on where it is. Its record gains a spell from the report
  that finished it, and any interruption runs from there too. Both take in the reports since then, as
  ones that earned nothing. Good reports while it was finished don't count toward a stall.
- A tray that finished before there were records can go on even from the bench, and its record then
  starts at its next move. In its cabinet, it starts at the first report that was kept for it.
- A tray's record starts when it first enters a cabinet, and ends at the report that finishes it. A
  move or a stage's end closes one spell and opens the next. A request that leaves it where it is
  opens none.
- Time between successive reports, at most 15 minutes apart with no move between them, is lost if it
  isn't earned. That includes what's left over as a stage ends. All other time is unknown.
- A report that ends a stage belongs to the spell that it closes.
- An interruption is two hours or more from one report that earns toward a stage to the next that earns
  toward the same stage, across any moves. It shows as soon as two hours have passed. Its readings
  are those of the reports that arrived between the two.
- The record of a tray that's older than records starts at its next report or move, and lacks what that
  report earns. An interruption can start at that report, and no earlier. If the report ends a stage,
  it's in a spell of no length. A tray that had already finished gets no spells unless it goes on.
- `was_in` goes by name, so it finds a cabinet that has been deleted, and can't tell it from a new one
  of that name. An open spell reaches up to now, so it doesn't touch a period that's still to come.
- Reports, faults and plans ignore an `idempotency-key`, so that none is lost and no reply is stale. A
  fault that's sent again after a repair fails its cabinet again.
- A fault's description replaces any earlier one, even if it's empty. A byte that isn't UTF-8 is kept as
  U+FFFD.
- Names and labels have up to 64 letters, digits, hyphens and underscores, and case matters.
- Someone who's both a botanist and a technician needs two tokens. One that's in both lists is a
  botanist's.
- The limits are 200 cabinets of 500 places, 10,000 trays waiting for a cabinet, 50 stages of 100,000
  hours, 200 characters in a description, and 64 KiB in a request.
