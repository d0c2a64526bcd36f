// A tray of seeds, and how far it has come through its stages.
import json { Json }
import ./climate { Ranges }

pub type Description = Text where it.char_count() <= 200
pub type Hours = Int where 1 <= it <= 100_000

pub data Stage is Json { name: Description, hours: Hours, needs: Ranges }
pub type Stages = List<Stage> where 1 <= it.size <= 50, "must have 1 to 50 stages"

pub fn Stage.duration(self) -> Duration { @hours * 1h }

pub data Tray {
  sample: Description,
  stages: Stages,
  stage: Size = 0,
  earned: Duration = 0s,  // toward the current stage
  cabinet: Text? = none,  // Where it is, unless it's on the bench.
} where stage < stages.size and 0s <= earned <= stages[stage].duration()

// A finished tray keeps its last stage's needs until it's taken out.
pub fn Tray.needs(self) -> Ranges { @stages[@stage].needs }

pub fn Tray.is_finished(self) -> Bool {
  @stage == @stages.size - 1 and @earned == @stages[@stage].duration()
}
