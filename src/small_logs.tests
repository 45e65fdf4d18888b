// A small arm and short logs for it, which the slow models of events and of stays walk along.
import ./arm { Arm, Limits }
import ./instant { Instant }
import ./samples { Sample }

const limits = Limits { min: -4, max: 4, margin: 1 }

pub const small_arm = Arm {
  j1: limits,
  j2: limits,
  j3: limits,
  j4: limits,
  j5: limits,
  j6: limits,
  flip_band: 1,
}

// The angles and gaps are few, so that samples often sit on a threshold and stays often end
// together.
pub type SmallAngle = Int where -5 <= it <= 5
pub type Gap = Int where 1 <= it <= 3
pub type Choice = Int where 0 <= it <= 7
pub data Move { gap: Gap, angles: [SmallAngle; 6], program: Choice }

// The other choices keep the program, so that runs are long enough for visits to merge.
const programs: List<Text?> = [none, "weld", "Weld"]

pub fn samples_of(first: Move, rest: [Move], may_change: Bool = true) -> List<Sample> {
  var samples = List<Sample>(), time = -3, program: Text? = "park"
  for index, step in [first].list() + rest.first_items(6) {
    time += step.gap
    [j1, j2, j3, j4, j5, j6] = step.angles
    if may_change and step.program < programs.size { program = programs[step.program] }
    samples.push(Sample { time, angles: [j1, j2, j3, j4, j5, j6], program, line: index })
  }

  samples
}

// Every distance between two small angles divides this, so every crossing falls on a tick.
pub const ticks_per_step = 2520

pub fn in_ticks(time: Instant) -> Int {
  time.whole * ticks_per_step + time.numerator * ticks_per_step / time.denominator
}
