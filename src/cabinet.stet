// A climate cabinet, and whether it can be trusted with trays.
import json { Json }
import server/store
import ./climate { Program, Ranges }
import ./description { Description }
import ./lapse { Lapse }
import ./reading { Report, longest_gap }

const longest_silence = 30m
const time_away_to_refuse_trays = 1h
const time_away_to_drift = 2h
const bad_time_to_drift = 4h

pub type Places = Int where 1 <= it <= 500

// Each of these lasts until a technician ends it. A broken heater looks fine every night, so good
// reports aren't enough.
pub type Outage = drifted | failed(Description) | withdrawn

pub type Status = working | silent | drifted | failed | withdrawn
pub Status is Json

pub data Cabinet {
  places: Places,
  limits: Ranges,  // The programs that it can run.
  key_hash: Text,
  program: Program? = none,  // The last one that it was sent.
  last_report: Report? = none,
  // The unbroken run of reports, up to the latest, that were away from its program.
  away: Lapse? = none,
  // Whether `away` had reached an hour before the latest report. Setting the clock back can shorten
  // `away`, but mustn't open the cabinet to trays again.
  was_an_hour_away: Bool = false,
  // Time away from its program, less the time that it has since spent on it.
  bad_time: Duration = 0s,
  outage: Outage? = none,
} where bad_time >= 0s

// These fields are stored under the names that they first had.
pub Cabinet is store.Row {
  away as "off_program"
  was_an_hour_away as "was_long_off"
}

pub fn Cabinet.status(self, now: Moment) -> Status {
  // It's trusted with trays only while it has no outage, and has been heard from in the half hour.
  claim (result == :working)
    == (@outage is none and @last_report is some(report) and -30m <= now - report.at <= 30m)

  match @outage {
    some(:drifted) => :drifted
    some(:failed(_)) => :failed
    some(:withdrawn) => :withdrawn
    none => {
      is_heard = @last_report is some(report) and (now - report.at).abs() <= longest_silence
      if is_heard { :working } else { :silent }
    }
  }
}

// Whether the program that it has now is within these needs.
pub fn Cabinet.suits(self, needs: Ranges) -> Bool {
  @program is some(program) and needs.allow(program)
}

// Whether it has been away from its program for too long to take trays, though it may be working.
pub fn Cabinet.is_an_hour_away(self) -> Bool {
  @was_an_hour_away or lapse.length(@away) >= time_away_to_refuse_trays
}

pub fn Cabinet.observe(edit self, report: Report) {
  gap = report.at - (@last_report?.at else report.at)
  @last_report = report
  is_away = @program is some(program) and not report.follows(program)
  if 0s < gap <= longest_gap {
    @bad_time = if is_away { @bad_time + gap } else { max(@bad_time - gap, 0s) }
  }

  @was_an_hour_away = is_away and @is_an_hour_away()
  @away = if is_away { lapse.extended(@away, report.at) } else { none }
  if lapse.length(@away) >= time_away_to_drift or @bad_time >= bad_time_to_drift {
    @outage = @outage else :drifted
  }
}

pub fn Cabinet.report_fault(edit self, description: Description) { @outage = :failed(description) }

pub fn Cabinet.withdraw(edit self) { @outage = @outage else :withdrawn }

pub fn Cabinet.return_to_service(edit self) {
  if @outage is none { return }
  @outage = none
  @away = none
  @was_an_hour_away = false
  @bad_time = 0s
}
