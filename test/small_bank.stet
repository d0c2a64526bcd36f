// The largest cabinets and trays, in a bank of a tenth the largest size (see slow/full_bank.stet).
import ./load

fn main() { load.run(cabinet_count: 20, waiting_count: 1_000) }
