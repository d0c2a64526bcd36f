# Notes

## Open questions about the spec
- **What should a cabinet run when no program suits all of its trays?** It's sent no program, and
  keeps the one it has until trays are moved. A compromise would break the first rule below.
- **Which conditions matter?** We took day and night temperature, humidity, daytime light and the
  length of the day, and assume that every cabinet controls and measures them all.
- **How long does one report vouch for?** We count the time between two good reports that are at
  most 15 minutes apart. A longer gap earns nothing, and can't be filled in afterward.
- **When has a cabinet drifted or failed?** We chose two hours away from its program, 30 minutes of
  silence, or a fault that it reports. The seed bank should confirm these figures.

## Rules that must always hold
1. A cabinet's new program is within the ranges of every tray that it holds.
2. A tray earns time toward a stage only while reported conditions meet that stage's needs.
3. Planned moves never put more trays in a cabinet than it has places, in whatever order they're made.
4. A tray is only sent to a working cabinet that can suit it along with the trays that stay there.
5. A tray that has to move is never left off the list, even if there's nowhere to put it.
6. Only a cabinet reports its own conditions, only botanists set stages, and only technicians move trays.
