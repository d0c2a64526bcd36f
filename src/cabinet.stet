// A climate cabinet.
import ./climate { Program, Ranges }
import ./reading { Report }

pub type Places = Int where 1 <= it <= 500

pub data Cabinet {
  places: Places,
  limits: Ranges,  // The programs that it can run.
  key_hash: Text,
  program: Program? = none,  // The last one that it was sent.
  last_report: Report? = none,
}
