import ./cabinet { Places }
import ./climate { Ranges }
import ./reading { Report }
import ./samples { any_climate, between, cold, warm }

const now = Moment.epoch()

fn tray(label: Str, needs: Ranges) -> Summary { Summary { label, needs, is_finished: false } }

// A working cabinet whose program is in the middle of `running`.
fn site(name: Str, places: Places, running: Ranges, trays: List<Summary>) -> Site {
  cabinet = Cabinet {
    places,
    limits: any_climate,
    key_hash: name,
    program: running.middle(),
    last_report: Report { at: now, reading: samples.reading(20) },
  }

  Site { name, cabinet, trays }
}

fn Site.drifted(self) -> Site {
  Site { ..self, cabinet: Cabinet { ..@cabinet, outage: :drifted } }
}

// Lists the moves as in "t1>B t2>?", where t2 is stranded.
fn outline(sites: [Site], bench: [Summary] = [], earlier: [(Text, Text)] = []) -> Text {
  made = plan(sites, bench, Map.of_pairs(earlier), now)
  (made.moves + made.stranded).map(move => "{move.tray}>{move.to else "?"}").join(" ")
}

test "nothing moves while all is well" {
  expect outline([site("A", 2, cold, [tray("c", cold)]), site("B", 2, cold, [])]) == ""
  expect outline([]) == ""
}

test "a failed cabinet's trays go where they're suited, while there are places" {
  failed = site("A", 3, cold, [tray("c1", cold), tray("c2", cold), tray("c3", cold)]).drifted()
  (b, c) = (site("B", 9, warm, [tray("w", warm)]), site("C", 3, cold, [tray("c4", cold)]))
  expect outline([failed, b, c]) == "c1>C c2>C c3>?"
}

test "trays that share no program aren't sent to the same empty cabinet" {
  expect outline([site("A", 9, cold, [])], [tray("c", cold), tray("w", warm)]) == "c>A w>?"
}

test "an empty cabinet is saved for a tray that needs it" {
  sites = [site("A", 9, cold, []), site("B", 2, cold, [tray("c1", cold)])]
  expect outline(sites, [tray("c2", cold)]) == "c2>B"
}

test "a tray that could go anywhere doesn't take another's only refuge" {
  sites = [site("A", 2, cold, [tray("c1", cold)]), site("B", 2, warm, [tray("w", warm)])]
  expect outline(sites, [tray("any", between(0, 30)), tray("c2", cold)]) == "c2>A any>B"
}

test "a tray in a failed cabinet comes before one on the bench" {
  sites = [site("A", 1, cold, [tray("c1", cold)]).drifted(), site("B", 1, cold, [])]
  expect outline(sites, [tray("c2", cold)]) == "c1>B c2>?"
}

test "a finished tray is listed to be taken out, and has its place until then" {
  sites = [site("A", 1, cold, [Summary { ..tray("done", cold), is_finished: true }])]
  expect plan(sites, [], Map(), now).take_out.map(move => move.tray) == ["done"]
  expect outline(sites, [tray("c", cold)]) == "c>?"
}

test "a tray keeps the destination that it was given, unless that has become unfit" {
  failed = site("A", 1, cold, [tray("c", cold)]).drifted()
  (b, c) = (site("B", 9, cold, []), site("C", 1, cold, []))
  expect outline([failed, b, c]) == "c>B"
  expect outline([failed, b, c], earlier: [("c", "C")]) == "c>C"
  expect outline([failed, b, c.drifted()], earlier: [("c", "C")]) == "c>B"
}

test "a tray on the bench gives up its place to one in a failed cabinet" {
  sites = [site("A", 1, cold, [tray("c1", cold)]).drifted(), site("B", 1, cold, [])]
  expect outline(sites, [tray("c2", cold)], earlier: [("c2", "B")]) == "c1>B c2>?"
}

// ## Stages that diverge

test "the tray that has moved on to another stage leaves" {
  sites = [site("A", 3, cold, [tray("c", cold), tray("w", warm)]), site("B", 3, cold, [])]
  expect outline(sites) == "w>B"
  expect outline(sites[..1]) == "w>?"
}

test "if most have moved on, the others leave instead" {
  a = site("A", 4, cold, [tray("c", cold), tray("w1", warm), tray("w2", warm)])
  expect outline([a, site("B", 3, cold, [])]) == "c>B"
}

test "the others also leave if only they have somewhere to go" {
  a = site("A", 4, cold, [tray("c1", cold), tray("c2", cold), tray("w", warm)])
  expect outline([a, site("B", 3, cold, [tray("c3", cold)])]) == "c1>B c2>B"
}

test "a cabinet that's changing over takes no tray for its old program" {
  a = site("A", 9, cold, [tray("c1", cold), tray("w1", warm), tray("w2", warm)])
  expect outline([a, site("B", 1, cold, [])], [tray("c2", cold)]) == "c1>B c2>?"
}

test "a tray leaves a cabinet that can't run its next stage" {
  var chiller = site("A", 1, cold, [tray("w", warm)])
  chiller.cabinet.limits = between(0, 10)
  expect outline([chiller, site("B", 1, cold, [])]) == "w>B"
}

test "nothing has to move because of a finished tray" {
  a = site("A", 2, cold, [Summary { ..tray("done", cold), is_finished: true }, tray("w", warm)])
  expect outline([a, site("B", 1, cold, [])]) == ""
}

test "a tray that's earning nothing leaves, whether or not the others have diverged" {
  (stalled, refuge) = (Summary { ..tray("c", cold), is_stalled: true }, site("B", 2, cold, []))
  expect outline([site("A", 3, cold, [stalled])]) == "c>?"
  expect outline([site("A", 3, cold, [stalled]), refuge]) == "c>B"
  expect outline([site("A", 3, cold, [stalled, tray("w", warm)]), refuge]) == "w>B c>?"
}
