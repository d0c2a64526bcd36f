import random
import ./cabinet { Places }
import ./climate { Level, Ranges }
import ./lapse { Lapse }
import ./reading { Report }
import ./samples { any_climate, between, cold, degrees, warm }

const now = Moment.epoch()

fn tray(label: Str, needs: Ranges) -> Summary { Summary { label, needs, is_finished: false } }

// A working cabinet whose program is in the middle of `running`.
fn site(name: Str, places: Places, running: Ranges, trays: List<Summary>) -> Site {
  cabinet = Cabinet {
    places,
    limits: any_climate,
    key_hash: name,
    program: running.middle(),
    last_report: Report { at: now, reading: samples.reading(20) },
  }

  Site { name, cabinet, trays }
}

fn Site.drifted(self) -> Site {
  Site { ..self, cabinet: Cabinet { ..@cabinet, outage: :drifted } }
}

fn Site.an_hour_away(self) -> Site {
  Site { ..self, cabinet: Cabinet { ..@cabinet, away: Lapse { since: now - 1h, until: now } } }
}

// Lists the moves as in "t1>B t2>? t3~C", where t2 is stranded and t3 is delayed.
fn outline(sites: [Site], bench: [Summary] = [], reserved: [(Text, Text)] = []) -> Text {
  made = plan(sites, bench, Map.of_pairs(reserved), now)
  entries = (made.moves + made.stranded).map(move => "{move.tray}>{move.to else "?"}")
  (entries + made.delayed.map(move => "{move.tray}~{move.to else "?"}")).join(" ")
}

test "nothing moves while all is well" {
  expect outline([site("A", 2, cold, [tray("c", cold)]), site("B", 2, cold, [])]) == ""
  expect outline([]) == ""
}

test "a failed cabinet's trays go where they're suited, while there are places" {
  failed = site("A", 3, cold, [tray("c1", cold), tray("c2", cold), tray("c3", cold)]).drifted()
  (b, c) = (site("B", 9, warm, [tray("w", warm)]), site("C", 3, cold, [tray("c4", cold)]))
  expect outline([failed, b, c]) == "c1>C c2>C c3>?"
}

test "trays that share no program aren't sent to the same empty cabinet" {
  expect outline([site("A", 9, cold, [])], [tray("c", cold), tray("w", warm)]) == "c>A w>?"
}

test "an empty cabinet is saved for a tray that needs it" {
  sites = [site("A", 9, cold, []), site("B", 2, cold, [tray("c1", cold)])]
  expect outline(sites, [tray("c2", cold)]) == "c2>B"
}

test "a cabinet where a tray has stalled is its last resort, and those take turns" {
  sites = [site("A", 2, cold, [tray("c1", cold)]), site("B", 2, cold, [])]
  expect outline(sites, [Summary { ..tray("c", cold), stalled_in: ["A"] }]) == "c>B"
  expect outline(sites, [Summary { ..tray("c", cold), stalled_in: ["A", "B"] }]) == "c>A"
  expect outline(sites, [Summary { ..tray("c", cold), stalled_in: ["B", "A"] }]) == "c>B"
}

test "a tray that could go anywhere doesn't take another's only refuge" {
  sites = [site("A", 2, cold, [tray("c1", cold)]), site("B", 2, warm, [tray("w", warm)])]
  expect outline(sites, [tray("any", between(0, 30)), tray("c2", cold)]) == "c2>A any>B"
}

test "a tray in a failed cabinet comes before one on the bench" {
  sites = [site("A", 1, cold, [tray("c1", cold)]).drifted(), site("B", 1, cold, [])]
  expect outline(sites, [tray("c2", cold)]) == "c1>B c2>?"
}

test "a finished tray is listed to be taken out, and has its place until then" {
  sites = [site("A", 1, cold, [Summary { ..tray("done", cold), is_finished: true }])]
  expect plan(sites, [], Map(), now).take_out.map(move => move.tray) == ["done"]
  expect outline(sites, [tray("c", cold)]) == "c>?"
}

test "a tray keeps the destination that it was given, unless that has become unfit" {
  failed = site("A", 1, cold, [tray("c", cold)]).drifted()
  (b, c) = (site("B", 1, cold, []), site("C", 9, cold, []))
  expect outline([failed, b, c]) == "c>B"
  expect outline([failed, b, c], reserved: [("c", "C")]) == "c>C"
  expect outline([failed, b, c.drifted()], reserved: [("c", "C")]) == "c>B"
}

test "a tray on the bench gives up its place to one in a failed cabinet" {
  sites = [site("A", 1, cold, [tray("c1", cold)]).drifted(), site("B", 1, cold, [])]
  expect outline(sites, [tray("c2", cold)], reserved: [("c2", "B")]) == "c1>B c2>?"
}

// ## Stages that diverge

test "the tray that has moved on to another stage leaves" {
  sites = [site("A", 3, cold, [tray("c", cold), tray("w", warm)]), site("B", 3, cold, [])]
  expect outline(sites) == "w>B"
  expect outline(sites[..1]) == "w>?"
}

test "if most have moved on, the others leave instead" {
  a = site("A", 4, cold, [tray("c", cold), tray("w1", warm), tray("w2", warm)])
  expect outline([a, site("B", 3, cold, [])]) == "c>B"
}

test "the others also leave if only they have somewhere to go" {
  a = site("A", 4, cold, [tray("c1", cold), tray("c2", cold), tray("w", warm)])
  expect outline([a, site("B", 3, cold, [tray("c3", cold)])]) == "c1>B c2>B"
}

test "a cabinet that's changing over takes no tray for its old program" {
  a = site("A", 9, cold, [tray("c1", cold), tray("w1", warm), tray("w2", warm)])
  expect outline([a, site("B", 1, cold, [])], [tray("c2", cold)]) == "c1>B c2>?"
}

test "cabinets that all diverge at once pair off" {
  sites = ["A", "B", "C", "D"].map(name => {
    site(name, 6, cold, [
      tray("c1{name}", cold),
      tray("c2{name}", cold),
      tray("w1{name}", warm),
      tray("w2{name}", warm),
    ])
  })

  expect outline(sites) == "c1A>B c2A>B c1C>D c2C>D w1B>? w2B>? w1D>? w2D>?"
}

test "a tray leaves a cabinet that can't run its next stage" {
  var chiller = site("A", 1, cold, [tray("w", warm)])
  chiller.cabinet.limits = between(0, 10)
  expect outline([chiller, site("B", 1, cold, [])]) == "w>B"
}

test "nothing has to move because of a finished tray" {
  a = site("A", 2, cold, [Summary { ..tray("done", cold), is_finished: true }, tray("w", warm)])
  expect outline([a, site("B", 1, cold, [])]) == ""
}

test "a tray that's earning nothing leaves, whether or not the others have diverged" {
  (stalled, refuge) = (Summary { ..tray("c", cold), is_stalled: true }, site("B", 2, cold, []))
  expect outline([site("A", 3, cold, [stalled])]) == "c>?"
  expect outline([site("A", 3, cold, [stalled]), refuge]) == "c>B"
  expect outline([site("A", 3, cold, [stalled, tray("w", warm)]), refuge]) == "c>B"

  warm_refuge = site("B", 2, warm, [tray("w1", warm)])
  expect outline([site("A", 3, cold, [stalled, tray("w", warm)]), warm_refuge]) == "w>B c>?"
}

test "an earlier move is dropped once it has no cause, and kept while it has one" {
  (c, w1, w2) = (tray("c", cold), tray("w1", warm), tray("w2", warm))
  refuges = [site("B", 2, cold, []), site("C", 2, cold, [])]
  warm_to_b: List<(Text, Text)> = [("w1", "B"), ("w2", "B")]
  (diverged, stalled) = ([c, w1, w2], [Summary { ..c, is_stalled: true }, w1, w2])
  expect outline([site("A", 3, cold, diverged)] + refuges, reserved: warm_to_b) == "w1>B w2>B"
  expect outline([site("A", 3, cold, diverged)] + refuges, reserved: warm_to_b + [("c", "C")])
    == "c>B"
  expect outline([site("A", 3, cold, stalled)] + refuges, reserved: warm_to_b) == "c>B"
}

// A has diverged, and D has failed.
fn refuge_in(trays: List<Summary>, others: List<Site> = [], reserved: [(Text, Text)] = []) -> Text {
  failed = site("D", 1, cold, [tray("d", between(3, 5))]).drifted()
  outline([site("A", 9, cold, trays), failed] + others, reserved: reserved)
}

test "a cabinet that has diverged is a refuge only while a tray that its program suits stays" {
  (c, w) = (tray("c", cold), tray("w", warm))
  expect refuge_in([c, w]) == "d>A w>?"
  expect refuge_in([Summary { ..c, is_stalled: true }, w]) == "d>? w>? c>?"

  other = site("C", 2, cold, [tray("c1", between(6, 7))])
  (sites, bench) = ([site("A", 9, cold, [c, w]), other], [tray("d", between(3, 5))])
  expect outline(sites, bench, reserved: [("c", "C")]) == "c>C d>?"
  expect outline(sites, bench, reserved: [("d", "A"), ("c", "C")]) == "c>C d>?"

  // For a failed cabinet's tray, that move gives way, and c stays.
  expect refuge_in([c, w], [other], reserved: [("c", "C")]) == "d>A w>?"
  expect refuge_in([c, w], [other], reserved: [("d", "A"), ("c", "C")]) == "d>A w>?"

  with_second = [tray("c2", cold), w]
  stalled = Summary { ..c, is_stalled: true }
  expect refuge_in([stalled] + with_second, [other], reserved: [("c", "C")]) == "c>C d>A w>?"
  expect refuge_in([c] + with_second, [other], reserved: [("c", "C")]) == "d>A w>?"

  // The earlier list no longer takes c away, since its refuge has failed.
  expect refuge_in([c, w], [other.drifted()], reserved: [("c", "C")]) == "d>A c1>? w>?"
}

test "nor is it one if it would change its program when only some of the trays have left" {
  // Without w, A would run 6.5 °C for the other two, which is too warm for d.
  trays = [tray("c", cold), tray("cool", between(6, 10)), tray("w", warm)]
  expect refuge_in(trays, [site("B", 2, warm, [tray("w1", warm)])]) == "w>B d>?"
}

// ## Giving way

fn stalled_tray(label: Str, needs: Ranges) -> Summary {
  Summary { ..tray(label, needs), is_stalled: true }
}

test "a move gives way to a failed cabinet's tray, and goes elsewhere if it can" {
  sites = [
    site("A", 1, warm, [stalled_tray("w", warm)]),
    site("B", 1, cold, []),
    site("D", 1, cold, [tray("d", cold)]).drifted(),
  ]

  expect outline(sites, reserved: [("w", "B")]) == "d>B w>?"
  warm_refuge = site("C", 2, warm, [tray("w1", warm)])
  expect outline(sites + [warm_refuge], reserved: [("w", "B")]) == "d>B w>C"
}

test "one failed cabinet's tray gives way to another's, if both then have a refuge" {
  failed = site("D", 2, cold, [tray("any", between(0, 30)), tray("c", cold)]).drifted()
  sites = [site("A", 2, cold, [tray("c1", cold)]), failed]
  expect outline(sites, reserved: [("any", "A")]) == "any>A c>?"
  warm_refuge = site("B", 2, warm, [tray("w", warm)])
  expect outline(sites + [warm_refuge], reserved: [("any", "A")]) == "any>B c>A"
}

test "only as many moves give way as it takes" {
  sites = [
    site("A", 3, cold, ["s1", "s2", "s3"].map(label => stalled_tray(label, cold))),
    site("B", 3, cold, []),
    site("D", 3, cold, ["d1", "d2", "d3"].map(label => tray(label, cold))).drifted(),
    site("E", 1, cold, []),
  ]

  reserved: List<(Text, Text)> = [("s1", "B"), ("s2", "B"), ("s3", "E"), ("d3", "B")]
  made = plan(sites, [], Map.of_pairs(reserved), now)
  expect made.stranded.map(move => move.from) == ["A", "A"]
  expect made.moves.count(
    move => reserved.any(((label, to)) => move.tray == label and move.to == to)
  ) == 2
  expect made.moves.any(move => move.tray == "d3" and move.to == "B")
}

test "a move that's in nobody's way keeps its destination while another gives way" {
  hot = between(30, 35)
  sites = [
    site("A", 2, cold, [stalled_tray("c", cold), stalled_tray("h", hot)]),
    site("B", 2, cold, [tray("c1", cold)]),
    site("D", 2, cold, [tray("d", cold), tray("w", warm)]).drifted(),
    site("H1", 2, hot, [tray("h1", hot)]),
    site("H2", 9, hot, [tray("h2", hot)]),
    site("W1", 2, warm, [tray("w1", warm)]),
    site("W2", 9, warm, [tray("w2", warm)]),
  ]

  expect outline(sites) == "d>B w>W1 h>H1 c>?"
  expect outline(sites, reserved: [("c", "B"), ("h", "H2"), ("w", "W2")]) == "h>H2 d>B w>W2 c>?"
}

// ## Delayed moves

test "a delayed tray waits though another refuge has room, and no other is given a place there" {
  failed = site("A", 2, cold, [tray("c1", cold), tray("c2", cold)]).drifted()
  (b, c) = (site("B", 9, cold, []).an_hour_away(), site("C", 9, cold, []))
  expect outline([failed, b, c], reserved: [("c1", "B")]) == "c2>C c1~B"
  expect outline([failed, b], reserved: [("c1", "B")]) == "c2>? c1~B"
  expect outline([failed, b.drifted(), c], reserved: [("c1", "B")]) == "c1>C c2>C"
}

test "a delayed move is dropped if its cabinet can no longer suit the tray" {
  sites = [site("B", 9, warm, [tray("w", warm)]).an_hour_away(), site("C", 1, cold, [])]
  expect outline(sites, [tray("c", cold)], reserved: [("c", "B")]) == "c>C"
}

test "a delayed move that has a cause outlasts those from its cabinet that have none" {
  a = site("A", 3, cold, [tray("c1", cold), tray("c2", cold), tray("w", warm)])
  (b, c) = (site("B", 3, warm, []).an_hour_away(), site("C", 3, cold, []))
  reserved: List<(Text, Text)> = [("c1", "C"), ("c2", "C"), ("w", "B")]
  expect outline([a.drifted(), b, c], reserved: reserved) == "c1>C c2>C w~B"
  expect outline([a, b, c], reserved: reserved) == "w~B"
  expect outline([a, b, c.an_hour_away()], reserved: reserved) == "w~B"
}

test "a delayed move keeps its place while another gives way" {
  sites = [
    site("A", 2, warm, [stalled_tray("w1", warm), stalled_tray("w2", warm)]),
    site("B", 1, warm, []).an_hour_away(),
    site("C", 1, cold, []),
    site("D", 1, cold, [tray("d", cold)]).drifted(),
  ]

  expect outline(sites, reserved: [("w1", "B"), ("w2", "C")]) == "d>C w2>? w1~B"
}

test "a diverged cabinet is no refuge while its program is for a delayed tray, unless that gives way" {
  (trays, b) = ([tray("c", cold), tray("w", warm)], site("B", 1, cold, []).an_hour_away())
  expect refuge_in(trays, [b, site("C", 1, cold, [])], reserved: [("c", "B")]) == "d>C c~B"
  expect refuge_in(trays, [b], reserved: [("c", "B")]) == "d>A w>?"
}

test "a delayed move outlasts one that it clashed with, if that gives way" {
  // B was to take both c and h, until h went on to a hot stage.
  hot = between(30, 35)
  sites = [
    site("A", 3, cold, [tray("c", cold), tray("w", warm)]),
    site("B", 2, cold, []).an_hour_away(),
    site("C", 2, hot, [tray("h1", hot)]),
    site("D", 2, cold, [tray("d", cold), tray("h", hot)]).drifted(),
  ]

  expect outline(sites, reserved: [("c", "B"), ("h", "B")]) == "d>A w>? h~B"
}

// ## Generated banks

// Small numbers make ranges overlap, and cabinets fill up. A band is a range of whole degrees.
type Small = Int where 0 <= it <= 3
data Band { low: Small, extra: Small }
data DrawnTray { band: Band, site: Small?, state: TrayState }
type DrawnTrays = List<DrawnTray> where it.size <= 40

data DrawnSite {
  spare_places: Small,
  running: Small,
  headroom: Small?,
  is_broken: Bool,
  away: Small,
}

type TrayState = growing | stalled | finished

// Few of the four sites could suit a newcomer, so there may be an empty one that's an hour away
// too.
data DrawnBank { sites: [DrawnSite; 4], trays: DrawnTrays, unready_places: Small }

data Bank { sites: List<Site>, bench: List<Summary> }

fn DrawnBank.build(self) -> Bank {
  var held = List.filled(4, List<Summary>()), bench = List<Summary>()
  for i, drawn in @trays {
    low = drawn.band.low * 2
    made = tray("t{i}", between(degrees(low), degrees(low + drawn.band.extra)))
    if drawn.site is some(at) {
      held[at].push(Summary {
        ..made,
        is_finished: drawn.state == :finished,
        is_stalled: drawn.state == :stalled,
      })
    } else {
      bench.push(made)
    }
  }

  var sites = List.filled_by(4, at => {
    drawn = @sites[at]
    running = between(degrees(drawn.running * 2), degrees(drawn.running * 2))
    var made = site("s{at}", max(held[at].size + drawn.spare_places, 1), running, held[at])
    if drawn.headroom is some(extra) {
      made.cabinet.limits = between(0, degrees(drawn.running * 2 + extra))
    }

    made.cabinet.away = Lapse { since: now - drawn.away * 20m, until: now }
    if drawn.is_broken { made.drifted() } else { made }
  })

  if @unready_places > 0 {
    sites.push(site("unready", @unready_places, cold, []).an_hour_away())
  }

  Bank { sites, bench }
}

// Tries each whole degree, so that it shares nothing with the code that it checks.
fn has_program(at: Site, trays: [Summary]) -> Bool {
  ranges = trays.map(held => held.needs.day_celsius) + [at.cabinet.limits.day_celsius]
  List
    .filled_by(10, n => degrees(n))
    .any(level => ranges.all(range => range.min <= level <= range.max))
}

fn Site.takes_trays(self) -> Bool {
  @cabinet.outage is none and now - (@cabinet.away?.since else now) < 1h
}

fn Bank.all_trays(self) -> List<Summary> { @sites.flat_map(at => at.trays) + @bench }

fn Plan.listed(self) -> List<Text> {
  (@moves + @stranded + @take_out + @delayed).map(move => move.tray)
}

fn Bank.arriving(self, made: Plan, at: Site) -> List<Summary> {
  labels = (made.moves + made.delayed).filter(move => move.to == at.name).map(move => move.tray)
  @all_trays()
    .filter(other => labels.has(other.label))
    .map(other => Summary { ..other, is_stalled: false })
}

// The trays in a cabinet once all that's listed has left it, and its newcomers have arrived.
fn Bank.held_after(self, made: Plan, at: Site) -> List<Summary> {
  listed = made.listed()
  at.trays.filter(held => not listed.has(held.label)) + @arriving(made, at)
}

test "a plan overfills nothing, and leaves no tray in trouble off the list" (drawn: DrawnBank) {
  bank = drawn.build()
  made = plan(bank.sites, bank.bench, Map(), now)
  listed = made.listed()
  expect Set.of(listed).size == listed.size
  expect bank.bench.all(waiting => listed.has(waiting.label))
  expect made.moves.all(move => move.from != move.to)

  for at in bank.sites {
    expect at.trays.size + made.moves.count(move => move.to == at.name) <= at.cabinet.places
    after = bank.held_after(made, at)
    expect after.all(held => not held.is_finished and not held.is_stalled)
    expect if at.cabinet.outage is none { has_program(at, after) } else { after.is_empty() }
  }
}

test "no tray is stranded while an untroubled cabinet could take it" (drawn: DrawnBank) {
  bank = drawn.build()
  made = plan(bank.sites, bank.bench, Map(), now)
  for move in made.stranded {
    stranded = bank.all_trays().filter(other => other.label == move.tray)
    for at in bank.sites {
      if not at.takes_trays() or at.name == move.from { continue }
      together = at.trays + bank.arriving(made, at) + stranded
      expect together.size > at.cabinet.places or not has_program(at, together)
    }
  }
}

// The last list may have been made for a different bank, so it can have sent a tray anywhere else.
fn Bank.any_earlier_list(self, edit rng: random.Rng) -> Map<Text, Text> {
  var reserved = Map<Text, Text>()
  for listed in @all_trays() {
    to = @sites[rng.below(@sites.size)]
    if rng.below(3) == 0 and not to.trays.has(listed) { reserved[listed.label] = to.name }
  }

  reserved
}

// Whether a cabinet will run a program that suits its newcomers, when it holds just `present`.
fn is_refuge(at: Site, present: [Summary], arriving: [Summary], listed: [Text]) -> Bool {
  if has_program(at, present) { return has_program(at, present + arriving) }

  // It's sent no new program, so the old one has to suit them, and a tray that stays for good.
  level = at.cabinet.program?.day_celsius else return false
  suited = (present + arriving).filter(other => {
    other.needs.day_celsius.min <= level <= other.needs.day_celsius.max
  })

  arriving.all(other => suited.has(other)) and suited.any(other => not listed.has(other.label))
}

test "a refuge suits its newcomers, whichever trays have left it" (drawn: DrawnBank, seed: u64) {
  var rng = random.new(seed)
  bank = drawn.build()
  for _ in 0..8 {
    reserved = bank.any_earlier_list(edit rng)
    made = plan(bank.sites, bank.bench, reserved, now)
    listed = made.listed()
    expect Set.of(listed).size == listed.size
    expect made.delayed.all(move => reserved.get(move.tray) == move.to)
    for at in bank.sites {
      arriving = bank.arriving(made, at)
      if arriving.is_empty() { continue }
      expect at.cabinet.outage is none and at.trays.size + arriving.size <= at.cabinet.places
      expect (if at.takes_trays() { made.delayed } else { made.moves }).all(
        move => move.to != at.name
      )
      for _ in 0..8 {
        present = at.trays.filter(held => not listed.has(held.label) or rng.below(2) == 0)
        expect is_refuge(at, present, arriving, listed)
      }
    }
  }
}

// Whether a tray has cause to leave a working cabinet: it has stalled, or it can't share a program
// with those that stay, or the cabinet is keeping a program that doesn't suit it, for another's
// sake.
fn has_cause_to_move(moved: Summary, at: Site, made: Plan) -> Bool {
  listed = made.listed()
  staying = at.trays.filter(held => not listed.has(held.label))
  if moved.is_stalled or not has_program(at, staying + [moved]) { return true }

  growing = at.trays.filter(held => not held.is_finished)
  sent = made.destinations()
  not at.cabinet.suits(moved.needs)
    and not has_program(at, growing)
    and growing.any(held => not sent.has(held.label))
}

test "no tray is moved without cause, whatever was listed before" (drawn: DrawnBank, seed: u64) {
  var rng = random.new(seed)
  bank = drawn.build()
  for _ in 0..8 {
    made = plan(bank.sites, bank.bench, bank.any_earlier_list(edit rng), now)
    sent = made.destinations()
    for at in bank.sites.filter(at => at.cabinet.outage is none) {
      moved = at.trays.filter(held => sent.has(held.label))
      expect moved.all(held => has_cause_to_move(held, at, made))
    }
  }
}

fn Plan.destinations(self) -> Map<Text, Text> {
  Map.of(@moves + @delayed, move => (move.tray, move.to else panic("a move has a destination")))
}

fn Bank.left_in_failed(self, made: Plan) -> Int {
  moved = made.destinations()
  @sites
    .filter(at => at.cabinet.outage is not none)
    .sum(at => at.trays.count(held => not held.is_finished and not moved.has(held.label)))
}

test "an earlier list never leaves more trays in failed cabinets" (drawn: DrawnBank, seed: u64) {
  var rng = random.new(seed)
  bank = drawn.build()
  afresh = bank.left_in_failed(plan(bank.sites, bank.bench, Map(), now))
  for _ in 0..8 {
    made = plan(bank.sites, bank.bench, bank.any_earlier_list(edit rng), now)
    expect bank.left_in_failed(made) <= afresh
  }
}

test "when a cabinet fails, only moves that are in the way change, and only once" (
  drawn: DrawnBank,
  failing: Small,
) {
  var bank = drawn.build()
  first = plan(bank.sites, bank.bench, Map(), now)
  bank.sites[failing] = bank.sites[failing].drifted()
  second = plan(bank.sites, bank.bench, first.destinations(), now)
  (before, after) = (first.destinations(), second.destinations())

  // These have to leave, whatever happens to the others.
  troubled = bank.sites.flat_map(at => {
    at.trays.filter(held => held.is_stalled or at.cabinet.outage is not none)
  })

  for at in bank.sites.filter(at => at.cabinet.outage is none and has_program(at, at.trays)) {
    for other in troubled.filter(other => before.get(other.label) == at.name) {
      together = at.trays + bank.arriving(second, at) + [other]
      is_in_the_way = together.size > at.cabinet.places or not has_program(at, together)
      expect after.get(other.label) == at.name or is_in_the_way
    }
  }

  again = plan(bank.sites, bank.bench, after, now).destinations()
  expect troubled.all(
    other => not after.has(other.label) or again.get(other.label) == after.get(other.label)
  )
}

// The same bank, if every cabinet were following its program.
fn Bank.on_program(self) -> Bank {
  sites = @sites.map(at => Site { ..at, cabinet: Cabinet { ..at.cabinet, away: none } })
  Bank { sites, bench: @bench }
}

test "time away from a program changes no destination, unless a rescue needs it to" (
  drawn: DrawnBank,
  seed: u64,
) {
  var rng = random.new(seed)
  bank = drawn.build()
  ready = bank.on_program()
  afresh = bank.left_in_failed(plan(bank.sites, bank.bench, Map(), now))
  var reserved = bank.any_earlier_list(edit rng)
  for _ in 0..4 {
    made = plan(ready.sites, ready.bench, reserved, now)
    if made.destinations() == reserved and bank.left_in_failed(made) <= afresh {
      expect plan(bank.sites, bank.bench, reserved, now).destinations() == reserved
    }

    reserved = made.destinations()
  }
}

test "a tray that has to move keeps its place in a cabinet that's an hour away, if it still fits" (
  drawn: DrawnBank,
  seed: u64,
) {
  var rng = random.new(seed)
  bank = drawn.build()
  for _ in 0..32 {
    reserved = bank.any_earlier_list(edit rng)
    made = plan(bank.sites, bank.bench, reserved, now)
    leaving = (made.moves + made.stranded).map(move => move.tray)
    for at in bank.sites.filter(at => at.cabinet.outage is none and not at.takes_trays()) {
      for other in bank.all_trays().filter(other => reserved.get(other.label) == at.name) {
        together = at.trays + bank.arriving(made, at) + [other]
        fits = together.size <= at.cabinet.places and has_program(at, together)
        expect not (fits and leaving.has(other.label))
      }
    }
  }
}

test "asking again doesn't send a cabinet's tray somewhere else" (drawn: DrawnBank) {
  bank = drawn.build()
  first = plan(bank.sites, bank.bench, Map(), now)
  second = plan(bank.sites, bank.bench, first.destinations(), now)
  for move in first.moves.filter(move => move.from is not none) {
    expect second.moves.any(again => again.tray == move.tray and again.to == move.to)
  }
}

test "following one list after another comes to an end" (drawn: DrawnBank) {
  var bank = drawn.build()
  for _ in 0..50 {
    made = plan(bank.sites, bank.bench, Map(), now)
    if made.moves.is_empty() and made.take_out.is_empty() { return }

    // Stranded trays stay where they are.
    done = Plan { ..made, stranded: [] }
    bank = Bank {
      sites: bank.sites.map(at => Site { ..at, trays: bank.held_after(done, at) }),
      bench: bank.bench.filter(waiting => made.moves.all(move => move.tray != waiting.label)),
    }

    for edit at in bank.sites {
      chosen = climate.choose_program(at.cabinet.limits, at.trays.map(held => held.needs))
      at.cabinet.program = chosen else at.cabinet.program
    }
  }

  panic("trays are still being moved")
}
