// Choosing a refuge for each tray that has to move.
part of planner

// Those with the fewest cabinets to choose from go first.
fn Draft.place(edit self, leavers: [Leaver]) {
  proved require @knows(leavers)
  claim @extends(old self)
  claim every leaver in leavers { lists(@steps, leaver.tray.label) }

  choices = leavers.map(leaver => @rooms.count(room => room.refusal(leaver.tray.needs) is none))
  var order = List.filled_by(leavers.size, i => i)
  order.sort_by_int(i => choices[i])
  for at, i in order {
    invariant every done in order[..at] {
      0 <= done < leavers.size and lists(@steps, leavers[done].tray.label)
    }

    leaver = leavers[i]
    if not (@refuge_for(leaver) is some(to) and @send(leaver, to)) { @strand(leaver) }
  }
}

// A delayed tray keeps its place while it fits, even when it's planned afresh.
fn Draft.refuge_for(self, leaver: Leaver) -> Size? {
  if @delayed_place(leaver.tray) is some(to) and @can_send(leaver.tray, to) { return to }
  best_new_refuge(leaver, @sites, @rooms)
}

// A cabinet where the tray has stalled is a last resort. Those take turns, since one may have been
// mended. An empty cabinet can run any program, so it's saved for a tray that nothing else suits.
// After that, the best is one that needn't change its program, and then the fullest. Each newcomer
// limits what a cabinet can run, so it's better to fill one than to spread over many.
fn best_new_refuge(leaver: Leaver, sites: [Site], rooms: [Room]) -> Size? {
  var best: ((Int, Bool, Bool, Bool, Int), Size)? = none
  for at, room in rooms {
    if at == leaver.site or room.refusal(leaver.tray.needs) is not none { continue }
    is_ready = sites[at].cabinet.suits(leaver.tray.needs)
    turn = leaver.tray.stalled_in.find(sites[at].name) else -1
    cost = (turn, room.held + room.booked == 0, room.has_diverged, not is_ready, room.free_places())
    if not (best is some((lowest, _)) and lowest <= cost) { best = (cost, at) }
  }

  (try best).1
}
