# Germination cabinet programs

A seed bank checks that its stored seeds are alive by sprouting trays of them in climate cabinets.
This HTTP service chooses each cabinet's program of days and nights, and finds refuge for the trays
when a cabinet drifts or fails.

Botanists give each tray its stages, such as weeks of chilling and then warm days. Cabinets report
their conditions, and collect a program that suits every tray inside. Technicians ask for a plan,
which lists the trays to move and where to put them. Each tray has a record of what it went through.

## Running it

Build the service, name the staff, and start it:

    stet build
    export BOTANIST_TOKENS=bea:[REDACTED] TECHNICIAN_TOKENS=tom:[REDACTED]
    tmp/main

Each of those settings is a comma-separated list of `name:token`. The service listens on `HOST` and
`PORT` (127.0.0.1:8080), and keeps its data in the folder `DATA` (data/).

The rest of this example starts from an empty bank. In another shell, define a command for each caller:

    url=http://127.0.0.1:8080
    call() { token=$1; shift; curl -s -w '\n' -H "Authorization: Bearer $token" "$@"; }
    bea() { call [REDACTED] "$@"; }
    tom() { call [REDACTED] "$@"; }

Tom, the technician, adds two cabinets that have no lamps. Each one's key is shown just this once. A
cabinet is known to be working once it has reported.

    add_cabinet() {
      tom $url/cabinets --json '{"name": "'$1'", "places": 40, "limits": {
        "day_celsius": {"min": 0, "max": 40}, "night_celsius": {"min": 0, "max": 40},
        "light_percent": {"min": 0, "max": 0}}}' | sed 's/.*"key":"\([^"]*\)".*/\1/'
    }
    key_a=$(add_cabinet A)
    key_b=$(add_cabinet B)
    reading='{"celsius": 20, "humidity_percent": 50, "light_percent": 0}'
    call $key_a $url/cabinets/A/reports --json "$reading"
    call $key_b $url/cabinets/B/reports --json "$reading"

Bea, the botanist, adds a tray that needs eight weeks of dark chilling, and then four of warm days.

    bea $url/trays --json '{"label": "T-1", "sample": "Sorbus aucuparia", "stages": [
      {"name": "chilling", "hours": 1344, "needs": {"day_celsius": {"min": 3, "max": 6},
        "night_celsius": {"min": 3, "max": 6}, "light_percent": {"min": 0, "max": 0}}},
      {"name": "sprouting", "hours": 672, "needs": {"day_celsius": {"min": 23, "max": 27},
        "night_celsius": {"min": 13, "max": 17}, "day_hours": {"min": 8, "max": 12}}}]}'

Tom asks for a plan, which sends T-1 to A, and records that move. At its next report, A gets a program
of 4.5 °C.

    tom -X POST $url/plan
    tom -X PUT $url/trays/T-1/cabinet --json '{"cabinet": "A"}'
    call $key_a $url/cabinets/A/reports --json "$reading"

Now A reports a fault, while B goes on reporting as usual. Tom asks for a plan again.

    call $key_a $url/cabinets/A/faults --json '{"description": "compressor"}'
    call $key_b $url/cabinets/B/reports --json "$reading"
    tom -X POST $url/plan

Its `moves` are `[{"tray":"T-1","from":"A","to":"B","reason":"cabinet_not_working"}]`. B now expects the
tray, so its next program is 4.5 °C too. Tom moves the tray, and its record shows both cabinets.

    call $key_b $url/cabinets/B/reports --json "$reading"
    tom -X PUT $url/trays/T-1/cabinet --json '{"cabinet": "B"}'
    bea $url/trays/T-1/record

## How it works

### Trays

A tray that isn't in a cabinet is **on the bench.** Each of its stages has a number of `hours`, and
`needs`, which are the ranges that it accepts. The tray **earns** the time between two reports that
both meet those needs, if they're at most 15 minutes apart and its cabinet's program suits it. It has
**finished** once it has earned all of its stages.

A tray has **stalled** once its cabinet's reports have earned it nothing for two hours, under a program
that suits it. It then has to move, unless it earns again first.

A tray is **held back** once reports have missed what it needs by day, or by night, for two hours. It
then earns nothing until those needs are met again, or it's moved.

### Cabinets

A cabinet should report about every five minutes. It's **away from its program** while its reports
differ from that by over 2 °C, or by over 10 points of humidity or light. Its **bad time** goes up by
the time that it spends away, and down by the time that it spends on its program, as far as zero.

| Status | What it means |
|-|-|
| `working` | None of the others applies. Only a working cabinet takes trays. |
| `silent` | It's new, or hasn't reported for 30 minutes. Its next report ends that. |
| `drifted` | It was away from its program for two unbroken hours, or its bad time reached four. |
| `failed` | It reported a fault. |
| `withdrawn` | A technician took it out of service. |

Each of the last three is an **outage,** and lasts until a technician returns the cabinet to service.

A cabinet has **diverged** when its trays have gone on to stages that no one program of its own can
suit. It keeps the program that it has until enough of them have left.

### Plans

A plan is the technicians' list of what to move, in four parts:
- `moves` has the trays to move now. Each has a place reserved in the cabinet that's its **refuge.**
- `stranded` has the trays that have to move, and have nowhere to go.
- `take_out` has the finished trays that are still in cabinets.
- `delayed` has the moves that have to wait until their refuge is back on its program.

Each entry has a `tray`, `from`, `to` and a `reason`. That's `cabinet_not_working`, `no_shared_program`
if the cabinet has diverged, `needs_not_met` if the tray has stalled, `on_bench` or `finished`.

A move out of a cabinet that isn't working is a **rescue.** A move that was listed earlier **gives way**
when a later plan changes or cancels it, so that more trays can be rescued. Its tray is sent elsewhere
or stranded, if it still has to move.

The moves can be made in any order. One may be refused if a cabinet fails or a stage ends in the
meantime, or if it has given way. Ask again afterward, since they may have made room for a stranded tray.

A cabinet that has been away from its program for an unbroken hour takes no trays until a report
follows its program. A move into it gets 409 `cabinet_off_program`, even if it's on a list.

While it's working, such a cabinet keeps the places that earlier lists reserved, and gets no new ones.
Those moves are in `delayed`, and in no other list. It still expects their trays, and its program
allows for them. After a report that follows the program, the next plan has them in `moves` again. If
the cabinet stops working, they're planned afresh. A delayed move is dropped if it has no cause, or the
cabinet can no longer suit the tray. A technician may move the tray to another cabinet, which frees its
place.

## Routes

| Who | Route | What it does |
|-|-|-|
| Botanist | `POST /trays` | Adds a tray, on the bench: `label`, `stages` and an optional `sample` |
| Botanist | `PUT /trays/:label/stages/:number/hours` | Sets the `hours` of a stage, numbered from 0, and returns the tray |
| Botanist | `DELETE /trays/:label` | Deletes a tray that isn't in a cabinet |
| Both | `GET /trays/:label` | Shows its `cabinet`, `stage` (from 0), `earned_seconds`, `is_finished` and its count of `interruptions` |
| Both | `GET /trays/:label/record` | Shows what it went through: `is_partial`, `spells` and `interruptions` |
| Both | `GET /trays` | Lists them. Pass `limit`, a page's `next` as `from`, and any of the filters below |
| Both | `GET /cabinets`, `GET /cabinets/:name` | Shows status, program, last report and trays |
| Technician | `POST /plan` | Returns the list of moves, and reserves their places |
| Technician | `PUT /trays/:label/cabinet` | Records a move to `cabinet`. Send it before carrying the tray, since it may be refused |
| Technician | `DELETE /trays/:label/cabinet` | Records that a tray has been taken out to the bench |
| Technician | `POST /cabinets` | Adds a cabinet: `name`, `places` and `limits`. Returns its `key` |
| Technician | `POST /cabinets/:name/key` | Replaces its key |
| Technician | `PUT /cabinets/:name/service` | Withdraws it or returns it to service: `in_service` |
| Technician | `DELETE /cabinets/:name` | Deletes an empty cabinet |
| The cabinet | `POST /cabinets/:name/reports` | Takes a reading, and returns `program`. If that's null, keep running the last one |
| The cabinet | `POST /cabinets/:name/faults` | Reports a failure, whatever the body is. Its `description` is empty if none can be read |
| Anyone | `GET /healthz` | Says that the service is up |

A stage's `needs` and a cabinet's `limits` have a range for `day_celsius` and `night_celsius`, and
may have one for `humidity_percent`, `light_percent` (by day) and `day_hours`. All of these numbers
have at most one decimal place. **The day starts at 06:00 UTC,** and nights are dark. A stage whose
day and night temperatures differ, or whose light can't be 0, has to give `day_hours`, and not as 0
to 24.

## Changing a stage's hours

This gives the example's tray a fifth week of warm days:

    bea -X PUT $url/trays/T-1/stages/1/hours --json '{"hours": 840}'

`hours` is the stage's whole length, from 1 to 100,000. The tray stays where it is, keeps what it has
earned, and loses no time. A finished tray that's still in its cabinet can be given more hours, and
goes on. Sending the hours that a stage already has always succeeds. Any others may get 409:
- `stage_ended`: the tray is in a later stage.
- `hours_already_earned`: it's in this stage, and has earned that many hours or more.
- `tray_finished`: it has finished and been taken out, and its record has ended.

## Records

A tray's record starts when it first enters a cabinet, and ends at the report that finishes it. Its
lists are oldest first, and nothing is dropped from them until the tray is deleted. If a finished
tray is given more hours, its record goes on from that report, and takes in the reports since. They
earned it nothing, so their time is lost, and their readings are in its new spell and any interruption.

A **spell** is a stretch in one place and one stage. It has `stage`, `cabinet` (null for the bench),
`from` and `until`, which is null while it's open. Its length, up to now if it's open, is split into:
- `earned_seconds`: what the tray earned.
- `lost_seconds`: other time between reports that were at most 15 minutes apart, with no move between.
- `unknown_seconds`: the rest, such as the bench and silences.

Each is rounded down only to be shown. `readings` has the `min` and `max` of `celsius`,
`humidity_percent` and `light_percent`, or is null if the spell has no reports.

An **interruption** is two hours or more from one report that earns toward a stage to the next that
does. It has `stage`, `from`, `until` and the `readings` between those two reports. It shows, with
`until` null, as soon as two hours have passed.

A tray that was stored before there were records starts one at its next report or move. `is_partial`
says that it has earned time that its record lacks.

**If the clock is set back,** the record goes by the clock as it stands, but a length that would be
negative is zero. So a spell that would end before it starts ends as it starts, and `unknown_seconds`
stops at 0. What was earned or lost is kept, so it may come to more than the spell's length.

`GET /trays` takes these filters, which combine:
- `interrupted=true` keeps trays with an interruption, and `false` those with none.
- `was_in=A` keeps those with a spell in A. With `since`, `until` or both, such as
  `since=2027-01-07T09:00:00Z`, the spell has to touch that period, ends included.

A blank or malformed filter, a time without `was_in`, or a backward period gets 400.

## Limits

The limits that a lab will meet in its daily work come first.

### Finding refuge
- A plan never moves trays out of an untroubled cabinet to make room, and doesn't try every arrangement.
  So it can strand a tray, or cancel a move, that a technician could fit in by rearranging others. Asking
  again may add a move.
- A diverged cabinet takes no trays unless its old program suits an unfinished one that it holds. Even
  then, it takes only those that the same program suits.
- A plan doesn't swap trays between cabinets that are stuck. If two each hold a warm and a hot tray
  under a cold program, all four stay stranded until a technician takes one out to the bench.
- A delayed tray waits even if another refuge has room. If its refuge is really broken, it waits until
  that has drifted, unless a technician moves it.
- Even a delayed move may give way to a rescue. That happens if its tray has to stay for its diverged
  cabinet to be a refuge.
- A second tray may stay stranded until a delay ends. Say that one failed cabinet's tray is delayed, and
  the only other place is reserved for a tray that has stalled. That move doesn't give way if a second
  tray then needs rescue, since a list made from scratch would strand one of the two as well.

### Noticing a bad cabinet
- A cabinet takes trays during its first hour away from its program, however far away it is, and again
  after one good report. So does one where another tray has stalled or is stranded.
- A cabinet that's returned to service takes trays at once. So one that's still at 60 °C can be sent
  trays for another hour.
- A cabinet that's away from its program for under half of the time may go unnoticed, since its good time
  takes off as much as its bad time adds.
- Days or nights that are missed for under two hours hold nothing back, so a stage that allows a day of
  two hours or less can be finished on its nights.
- A day that isn't reported isn't missed. So a cabinet that's silent every day and cold every night
  still earns a tray its nights.

### Changing trays and cabinets
- A stage can't be ended on the spot, or changed once it has ended. The soonest that it can be made to
  end is at the next whole hour that its tray earns.
- A finished tray that has been taken out can't be given more hours, unless it finished before there
  were records. Such a tray's record then lacks the reports since it finished.
- More hours for a finished tray can't be taken back. Its old hours then get `hours_already_earned`.
- An old list can have a tray taken out that has since been given more hours. The technician gets no
  warning, and the next plan lists the tray to be put back.
- To change more of a tray's stages than their hours, delete the tray and add it again. A cabinet's
  places and limits can't be edited either.

### Reading and searching records
- Trouble before a stage has earned anything is no interruption, and shows only in its spell. So
  `interrupted=true` doesn't find it.
- `interrupted=false` says nothing of the time before a record began.
- A misspelled filter is ignored, so `GET /trays?interupted=true` lists every tray.
- A finished tray's record doesn't show the reports since it finished until it's given more hours. It
  never shows those that an earlier release didn't keep.

### What a cabinet can send
- A report gets 400 if one of its three values is missing, null, given twice or in quotes, such as
  `"celsius": "5"`. So a cabinet with one broken sensor isn't heard. Any other fields are ignored.
- A reading can be any three numbers. Each is rounded to the nearest tenth, with halves away from
  zero, and one that's beyond its scale (-100 to 100 °C, or 0 to 100%) is taken as the nearer end.
  That's what is judged and shown, so 7.04 °C is within a range that ends at 7.
- Only the first 200 characters of a fault's description are kept.

### Sizes
- A bank can have 200 cabinets of up to 500 places. A new tray is refused if 10,000 are already waiting
  for a cabinet.
- A tray can have 50 stages, each of up to 100,000 hours.
- A cabinet's name or a tray's label has up to 64 letters, digits, hyphens and underscores, and case
  matters. A tray's `sample` or a stage's `name` has up to 200 characters.
- A request's body can be up to 64 KiB.

### Changing the server's clock
- Setting the clock back can make a silent cabinet `working`, though it hasn't reported. Its trays then
  leave the list, and others may be sent to it.
- A clock that was briefly fast spoils a record for good. The record can keep an interruption that never
  happened, and spells with the wrong dates.
- An interval in which the clock is set back is measured by the clock as it stands, so it can earn. Five
  minutes with a step back of two earn three.

### Data from earlier releases
- Trays that were stored without `day_hours` aren't marked. They never need day or night, so they can
  finish without a warm day.
- If a move starts the record of a tray that's older than records, it gets no spell in the cabinet
  that it left. So `was_in` doesn't find it there.

## What's proved, checked and tested

The three promises in SPEC.md are proved. A cabinet's new program is within the ranges of every tray
that it holds. A tray earns time only from reports that meet its needs. A plan never puts more trays in a
cabinet than it has places. That a plan finds a refuge when one is free is only tested.

What's proved holds for every input, and what's tested holds for the cases that were tried. The proofs
take the store's word for what it saves, and don't rule out a request that fails or panics, so tests show
that good requests are accepted. The numbers below are those of the rules in NOTES.md. To check it all,
run `stet prove --thorough`, and then `stet test --thorough --scripts`.

### Proved
- **Programs (1).** The program that's chosen at a report is within the cabinet's limits and the
  current ranges of every tray in it, and is the one that's saved. None is chosen only if no program
  at all would do. No route saves a new one that's outside a tray's ranges.
- **Earning time (2).** A report counts for every tray in its cabinet, and for no other. It earns a
  tray exactly the time since the report before, up to the stage's end, if both met the stage's needs,
  they were at most 15 minutes apart, the tray wasn't moved in between, the cabinet's program suits it,
  and it isn't held back. Otherwise it earns nothing. Only a report changes a tray's progress.
- **Meeting needs (2).** A report never meets a stage's needs if its temperature, humidity or light is
  out of range for the time of day. It always does if the cabinet is exactly on a program that's
  within those needs.
- **Missed days and nights (9).** A tray is held back from earning once reports have missed its day, or
  its night, for two hours, counted as NOTES.md says. It stays so until it's moved, or a report meets
  what it missed.
- **Stalls (5).** An unfinished tray has stalled once reports have earned it nothing for two hours,
  under a program that suits it. It stays so until it earns or is moved.
- **Setting hours (15).** No route changes a stage's name or needs, the number or order of a
  tray's stages, or the hours of a stage that the tray has left. Setting a stage's hours gives it just
  those hours, and never finishes the tray. It changes no other stage, tray or reservation, and nothing
  else about the tray, except that a finished one's record goes on. None of the three 409s above is
  given for hours that an unfinished tray has yet to earn.
- **Places (3).** The trays that a list sends to a cabinet, delayed or not, fit beside all that it
  holds, even if none of those leave, and each has its place reserved. A cabinet's trays and reserved
  places together never outnumber its places.
- **Refuges (4).** A list sends trays only to cabinets that are in service, and have reported in the
  last half hour. For each cabinet, there's a program that would suit both the trays that are sent
  there and those that stay, though it may not be running that yet. That goes for delayed moves too. A
  stranded or delayed tray isn't counted as staying.
- **Time away from a program (17).** Each report that's saved changes its cabinet's bad time and its
  unbroken time away just as this page and NOTES.md say. Nothing else changes them, except that ending an outage clears
  both. A report takes a cabinet out of service just when its bad time reaches four hours, or its unbroken
  time two, and never returns one to service.
- **No refuge after an hour away (4).** A list's `moves` send no tray to a cabinet that has reached that
  hour, and it reserves no new place there. No route moves a tray into it. That lasts until a report
  follows its program, or an outage ends. A move is `delayed` only if its place was already reserved in
  such a cabinet. That the place is kept is only tested.
- **Trays in trouble (5).** An unfinished tray is on the list if it's on the bench, its cabinet
  isn't working, or it has stalled. A finished tray in a cabinet is listed to be taken out.
- **Giving way (10).** Whatever was listed before, the planner strands no more trays as
  `cabinet_not_working` than it would with nothing listed. That holds because it also makes a list
  from scratch, and would use that one if its own were worse.
- **Spells (12, 13).** A move or a stage's end closes the open spell, and nothing else does. The next
  starts where it ended, unless the tray has finished. The open spell gains exactly the time that the
  tray earns. A move starts the record of an unfinished tray that has none. While the clock isn't set
  back, each move and report keeps a spell's three counts adding up to its length. If a finished tray
  is given more hours, and has spells, its next starts where its last ended.
- **Readings.** Counting a report keeps its reading within the `readings` of the tray's spell, along with
  those before it. For a finished tray they're kept aside, and if it's given more hours, its new spell
  starts with just the readings and the lost time that were kept.
- **Closed spells and interruptions (14).** No route changes one, or removes it and leaves its tray.
- **Keys (8).** Viewing a cabinet gives away nothing about any stored key.

### Where the proofs stop
- Earning, holds and stalls are proved one report at a time. The proofs would let another request,
  between two reports, cost a tray that interval, or restart the two hours toward a hold or a stall.
  No route does so today. Tests show that for setting hours, and for putting a tray where it already is.
- Readings are proved one report at a time too, so the proofs would let another request drop some. They
  would also let it count a cabinet's latest report again, which could end its unbroken time away.
- The proofs about a list stop before its JSON is written. They would pass a list that called every
  tray stranded, dropped every delayed move, moved trays for nothing, or had unfinished ones taken
  out.

### Checked on every change
The service checks these before it saves any change, and refuses a change that breaks one. It checks the
rules that are proved for every route then too.
- Only a cabinet saves its own report, only botanists add or delete trays or set their hours, and only
  technicians move them (6).
- Only a technician ends an outage (17).
- A list moves no tray twice.
- The bank stays within its limits on cabinets and waiting trays.

### Only tested
Several of these are tested on random cases against a plain model, which is a second, simpler version of
the rule.

**Plans**
- A list's moves are accepted in any order, and a refuge suits its newcomers while the list is half done
  or a stranded tray is still there (4, 7). Random days of work run through the server and a plain model
  (src/scenes/model.tests), with lists left unfinished and the bank changed between them.
  src/any_order.tests does the same for cabinets that differ.
- The planner is given just the trays that are stored, and its list is passed on unchanged (4, 10).
- A refuge is found when an untroubled cabinet has room. Only tests cover which one is chosen, and each
  entry's `from` and `reason`.
- No tray is moved without cause or taken out before it has finished, and one that has stalled reaches a
  sound cabinet.
- Moves keep their destinations unless they're in the way.
- A cabinet's hour away costs no tray its reserved place (11), and its program allows for a delayed tray.
  src/planner.tests plans random banks with and without that hour, after any earlier list.
- A move that isn't on a list is accepted or refused as NOTES.md says. Only the limit on places and the
  hour away are proved for it.

**Trays and cabinets**
- Over days of reports taken together, a tray earns the right time and is listed when it should be
  (2, 5, 9). src/diary.tests has a plain model.
- A new stage has to give `day_hours` if its days and nights differ.
- A stage's number and hours are read correctly from the request, the right finished trays can be given
  more hours, and sending the same hours changes nothing.
- A reading is rounded, its other fields are ignored, and a long fault is shortened. The proofs start from
  the rounded reading.
- A reading is rightly judged to be away from its program or not (4, 17). The proofs take the code's word
  for that. src/cabinet.tests has a plain model of a cabinet's reports taken together.
- Any fault marks its cabinet `failed` (18), and being withdrawn takes one out of service.

**Records**
- A spell's `from` and `until` are the times of the moves and reports that opened and closed it.
- A whole record is right as it's read back (12, 13). That covers which time is lost and which is unknown,
  that readings are no wider than the reports, interruptions and their readings, `is_partial`, starting a
  stored tray's record at a report, and the counts of a finished tray that goes on. src/logbook.tests has
  a plain model.
- The filters find the right trays, and deleting a tray deletes its record.

**The service**
- A refused request changes nothing (16).
- Callers have to sign in, each route is kept to its role, and no other reply gives away a key.
- Replies have the right JSON, and what was saved survives a crash.

### Speed
The tests in src/ run on a simulated clock and disk. slow/full_bank.stet runs the built program with
200 cabinets and 60,000 trays. A plan there takes under half a second, and a search of every record
about 50 ms.

Some harder cases were measured by hand. A plan in which 10,000 moves gave way took just over a second,
and one with 49,900 delayed moves was no slower than an ordinary one. A tray with 220,000 spells slowed
no report or plan, and took 0.2 s to read and 0.6 s to delete.
