// A climate cabinet.

pub type Places = Int where 1 <= it <= 500

pub data Cabinet { places: Places }
