// What a cabinet measures.
import json { Json }
import ./climate { Level }

pub type Percent = Level where it >= 0

pub data Reading is Json { celsius: Level, humidity_percent: Percent, light_percent: Percent }

// `at` is when the reading arrived, by the server's clock.
pub data Report is Json { at: Moment, reading: Reading }
