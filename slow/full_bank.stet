// The largest bank that the limits allow. Run it in an empty folder, with the settings that
// test/load.stet lists.
import /test/load

fn main() { load.run(cabinet_count: 200, waiting_count: 10_000) }
