// A slow model for the tests, which measures small results by listing the points that they cover.
import ./batches { Batch, Trial }
import ./boxes { Box }
import ./row_names { Name }

pub const worst = 4

// There are few scores, so that generated results often tie, repeat and beat one another.
type Score = Int where 0 <= it <= worst
pub data Point { scores: [Score; 4] }

pub fn box(a: u64, b: u64, c: u64 = 1, d: u64 = 1) -> Box { Box { sides: [a, b, c, d] } }

pub fn trials_of(points: [Point]) -> List<Trial> {
  List.filled_by(points.size, at => {
    [a, b, c, d] = points[at].scores
    Trial {
      name: Name { given: "t{at}" },
      scores: [a, b, c, d],
      box: box(u64(worst - a), u64(worst - b), u64(worst - c), u64(worst - d)),
    }
  })
}

pub fn batch_of(trials: [Trial]) -> Batch { Batch { file: "grid.csv", trials, rejects: [] } }

pub fn count_cells(trials: [Trial]) -> Int {
  var cells = Set<(Int, Int, Int, Int)>()
  for trial in trials {
    for a in trial.scores[0]..worst {
      for b in trial.scores[1]..worst {
        for c in trial.scores[2]..worst {
          for d in trial.scores[3]..worst { cells.add((a, b, c, d)) }
        }
      }
    }
  }

  cells.size
}

pub fn is_no_worse(a: Trial, b: Trial) -> Bool {
  every at in 0..4 { a.scores[at] <= b.scores[at] }
}

pub fn is_beaten(trial: Trial, trials: [Trial]) -> Bool {
  trials.any(other => is_no_worse(other, trial) and other.scores != trial.scores)
}
