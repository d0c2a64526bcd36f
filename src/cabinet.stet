// A climate cabinet.
import ./climate { Ranges }

pub type Places = Int where 1 <= it <= 500

pub data Cabinet {
  places: Places,
  limits: Ranges,  // The programs that it can run.
}
