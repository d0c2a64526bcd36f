// What a cabinet can still take in.
import ./cabinet { Cabinet }
import ./climate { Ranges }
import ./tray { Tray }

pub type Refusal = cabinet_not_working | cabinet_full | no_shared_program

pub type Room {
  is_working: Bool,
  places: Size,
  held: Size,
  window: Ranges?,  // A newcomer has to accept one of these programs.
}

pub fn Room.new(cabinet: Cabinet, held: [Tray], now: Moment) -> Room {
  window = climate.common_ranges(cabinet.limits, held.map(tray => tray.needs()))
  Room {
    is_working: cabinet.status(now) == :working,
    places: cabinet.places,
    held: held.size,
    window,
  }
}

pub fn Room.refusal(self, needs: Ranges) -> Refusal? {
  if not @is_working { return :cabinet_not_working }
  if @held >= @places { return :cabinet_full }
  if @window?.overlap(needs) is none { return :no_shared_program }
  none
}
