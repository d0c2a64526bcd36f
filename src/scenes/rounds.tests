// Cabinets that take time to reach a new program. They report on each tenth minute, and a scene
// acts five minutes later. Times are measured from the midnight before the first round.
import json
import server/scenarios { TestClient, wait }
import ./bank
import ../climate { Level, Program }

// `program` is the last one that it was sent.
data Machine { client: TestClient, celsius: Level = 20, program: Program, is_stuck: Bool = false }

fn Machine.report(edit self, time: Duration) {
  is_day = (time - 6h).seconds().floor_mod(24h.seconds()) < @program.day_hours.units * 6m.seconds()
  wanted = if is_day { @program.day_celsius } else { @program.night_celsius }
  if not @is_stuck {
    @celsius = Level.units(@celsius.units + (wanted.units - @celsius.units).clamp(-15, 15))
  }

  @program = json.decode<Program?>(bank.report(@client, @celsius).json_at("program")) else @program
}

pub type Rounds { machines: Map<Text, Machine>, time: Duration }

// Adds cabinets, which report 20 °C at 08:50, and waits until 08:55.
pub fn Rounds.new(names: [Str], places: Int = 10) -> Rounds {
  wait(23h + 50m)  // A scene starts at 09:00.
  var machines = Map<Text, Machine>()
  for name in names {
    client = bank.add_cabinet(name, places)
    program = json.decode<Program>(bank.report(client, 20).json_at("program"))
    machines[name] = Machine { client, program }
  }

  wait(5m)
  Rounds { machines, time: 8h + 55m }
}

pub fn Rounds.client(self, name: Str) -> TestClient { @machines[name].client }

pub fn Rounds.celsius(self, name: Str) -> Level { @machines[name].celsius }

// Has a cabinet report this temperature from now on, whatever its program is.
pub fn Rounds.stick(edit self, name: Str, celsius: Level) {
  @machines[name].celsius = celsius
  @machines[name].is_stuck = true
}

// Has a cabinet make no more reports.
pub fn Rounds.silence(edit self, name: Str) { @machines.retain((other, _) => other != name) }

pub fn Rounds.run_until(edit self, time: Duration) {
  while @time < time {
    wait(5m)
    for _, edit machine in @machines { machine.report(@time + 5m) }
    wait(5m)
    @time += 10m
  }
}

// Asks for a plan after each round up to this time, and returns the different ones, as
// `bank.listed` does.
pub fn Rounds.plans_until(edit self, time: Duration) -> List<Text> {
  var plans = List<Text>()
  while @time < time {
    @run_until(@time + 10m)
    plans.push_unique(bank.listed())
  }

  plans
}
