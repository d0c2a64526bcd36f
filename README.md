# Germination cabinet programs

An HTTP service that assigns day and night programs to seed testing cabinets, and finds refuge for
their trays when one drifts or fails. Botanists give each tray its stages. Cabinets report their
conditions and collect a program. Technicians ask for a list of trays to move, and where to.

## Running it

    stet build
    export BOTANIST_TOKENS=bea:[REDACTED] TECHNICIAN_TOKENS=tom:[REDACTED]
    tmp/main

Each of those settings is a comma-separated list of `name:token`. It listens on `HOST` and `PORT`
(127.0.0.1:8080), and keeps its data in the folder `DATA` (data/). In another shell:

    bea() { curl -s -H 'Authorization: Bearer [REDACTED]' "$@"; }
    tom() { curl -s -H 'Authorization: Bearer [REDACTED]' "$@"; }
    url=http://127.0.0.1:8080

    # Add a cabinet. Its key is shown just this once.
    key=$(tom $url/cabinets --json '{"name": "A", "places": 40, "limits":
      {"day_celsius": {"min": 0, "max": 40}, "night_celsius": {"min": 0, "max": 40}}}' |
      sed 's/.*"key":"\([^"]*\)".*/\1/')

    # Eight weeks of dark chilling, and then four of warm days.
    bea $url/trays --json '{"label": "T-1", "sample": "Sorbus aucuparia", "stages": [
      {"name": "chilling", "hours": 1344, "needs": {"day_celsius": {"min": 3, "max": 6},
        "night_celsius": {"min": 3, "max": 6}, "light_percent": {"min": 0, "max": 0}}},
      {"name": "sprouting", "hours": 672, "needs": {"day_celsius": {"min": 23, "max": 27},
        "night_celsius": {"min": 13, "max": 17}, "day_hours": {"min": 8, "max": 12}}}]}'

    report() { curl -s -H "Authorization: Bearer $key" $url/cabinets/A/reports \
      --json '{"celsius": 4.8, "humidity_percent": 55, "light_percent": 0}'; }
    report                  # A is now known to be working.
    tom -X POST $url/plan   # T-1 should go to A.
    tom -X PUT $url/trays/T-1/cabinet --json '{"cabinet": "A"}'
    report                  # The program is 4.5 °C, in the dark.

## Routes

| Who | Route | What it does |
|-|-|-|
| Botanist | `POST /trays` | Adds a tray, on the bench: `label`, `stages` and an optional `sample` |
| Botanist | `DELETE /trays/:label` | Deletes a tray that isn't in a cabinet |
| Both | `GET /trays/:label` | Shows its `cabinet`, `stage` (from 0), `earned_seconds` and `is_finished` |
| Both | `GET /trays` | Lists them. Pass `limit`, and a page's `next` as `from` |
| Both | `GET /cabinets`, `GET /cabinets/:name` | Shows status, program, last report and trays |
| Technician | `POST /plan` | Returns the list of moves, and reserves their places |
| Technician | `PUT /trays/:label/cabinet` | Records a move to `cabinet`. Send it before carrying the tray, since it may be refused |
| Technician | `DELETE /trays/:label/cabinet` | Records that a tray has been taken out to the bench |
| Technician | `POST /cabinets` | Adds a cabinet: `name`, `places` and `limits`. Returns its `key` |
| Technician | `POST /cabinets/:name/key` | Replaces its key |
| Technician | `PUT /cabinets/:name/service` | Withdraws it or returns it to service: `in_service` |
| Technician | `DELETE /cabinets/:name` | Deletes an empty cabinet |
| The cabinet | `POST /cabinets/:name/reports` | Takes a reading, and returns `program`. If that's null, keep running the last one |
| The cabinet | `POST /cabinets/:name/faults` | Reports a failure: `description` |
| Anyone | `GET /healthz` | Says that the service is up |

A stage's `needs` and a cabinet's `limits` have a range for `day_celsius` and `night_celsius`, and
may have one for `humidity_percent`, `light_percent` (by day) and `day_hours`. All of these numbers,
and a reading's, have at most one decimal place. **The day starts at 06:00 UTC,** and nights are
dark. A cabinet should report about every five minutes.

A plan has three lists: `moves`, `stranded` for trays that have to move and have nowhere to go, and
`take_out` for finished ones. Each entry has a `tray`, `from`, `to` and a `reason`, which is
`cabinet_not_working`, `no_shared_program`, `needs_not_met`, `on_bench` or `finished`. The moves can
be made in any order. Ask again afterward, since they may have made room for a stranded tray.

## What's proved, checked and tested

**Proved,** taking the store's word for what it saves:
- The program that's chosen at a report is within the current ranges of every tray in that cabinet,
  and no route saves a new one that isn't. The choice stays within the limits that it's given, and
  gives up only if no program at all would do.
- No route changes a tray's progress, except along with a report from its cabinet that meets its
  stage's needs. Such a report earns exactly the time since the one before, up to the stage's end,
  if that one met them too and came at most 15 minutes earlier. Otherwise it earns nothing.
- A report never meets a stage's needs if its temperature, humidity or light is out of range for the
  time of day. It always does if the cabinet is exactly on a program that's within those needs.
- A place is booked only in a cabinet that has one free and no outage. One program then suits all
  that are booked there, and either suits all of its trays too, or is the one that it has now.
  That the planner is given every tray, and books a place for each move that it lists, is only tested.

**Checked on every change,** which is refused otherwise: a cabinet's trays and reserved places
together never outnumber its places.

**Only tested:** that every tray in trouble is on the list, the choice of refuge, noticing drift and
silence, who may call each route, the JSON that's sent, and what survives a crash.

The tests in src/ run on a simulated clock and disk. slow/full_bank.stet runs the built program with
200 cabinets and 60,000 trays, where a plan takes under half a second.
