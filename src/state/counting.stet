// How claims count the places that are taken in a cabinet. None of this runs.
part of state

spec fn State.held(self, name: Str) -> Int { @trays.sum(tray => Int(tray.cabinet == name)) }

spec fn State.reserved(self, name: Str) -> Int {
  claim result >= 0

  @reservations.sum(to => Int(to == name))
}

// This is true at the start, and the end of `State.rules` says that every change keeps it true.
spec fn State.fits(self, name: Str) -> Bool {
  @held(name) + @reserved(name) <= (@cabinets.row(name)?.places else 0)
}

pub proof fn new_state_fits(name: Str) { claim State {}.fits(name) }

// ## From the sums above to lists of labels, which is what the code finds

spec fn State.held_labels(self, name: Str) -> [Text] {
  claim result.size == @held(name) and result.all_distinct(label => label)
  claim every label: Text { result.has(label) == (@trays.row(label)?.cabinet == name) }

  @trays.contents().entry_list().filter(row => row.value.cabinet == name).map(row => row.key)
}

spec fn State.reserved_labels(self, name: Str) -> [Text] {
  claim result.size == @reserved(name) and result.all_distinct(label => label)
  claim every label: Text { result.has(label) == (@reservations.row(label) == name) }

  @reservations.contents().entry_list().filter(row => row.value == name).map(row => row.key)
}

proof fn same_size(a: [Text], b: [Text]) {
  require a.all_distinct(label => label), b.all_distinct(label => label)
  require every label in a { b.has(label) }, every label in b { a.has(label) }
  claim a.size == b.size

  pigeonhole(a, label => label, b)
  pigeonhole(b, label => label, a)
}

proof fn reserved_by_moves(state: State, moves: [Move], name: Text) {
  require every label: Text {
    if state.reservations.row(label) == name {
      any move in moves { move.tray == label and move.to == name }
    }
  }

  claim state.reserved(name) <= moves.count(move => move.to == name)

  sent = moves.filter(move => move.to == name).map(move => move.tray)
  pigeonhole(state.reserved_labels(name), label => label, sent)
}
