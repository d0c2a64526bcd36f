// A cabinet that's an hour away from its program keeps the places that are reserved there, and gets
// no new ones. Its moves are booked like any others, and `plan` lists them as delayed.
part of planner

fn Step.is_delayed(self, sites: [Site]) -> Bool {
  @to is some(at) and sites[at].cabinet.is_an_hour_away()
}

// Whether a cabinet's hour away shuts this tray out.
fn Draft.is_shut_out(self, tray: Summary, at: Size) -> Bool {
  @rooms[at].is_an_hour_away and not @is_reserved(tray, at)
}

// Returns the site where a tray's place is reserved, if its move there would be delayed.
fn Draft.delayed_place(self, tray: Summary) -> Size? {
  name = try @reserved.get(tray.label)
  @sites.find_where(site => site.name == name and site.cabinet.is_an_hour_away())
}
