// The results that nothing beats, which are known as the Pareto front, and what each contributes.
import big { Integer }
import parallel
import ./batches { Trial, boxes_of }
import ./volume

// Keeps the trials in their order. Trials with the same scores don't beat each other.
pub fn unbeaten(trials: [Trial]) -> List<Trial> {
  var kept = List<Trial>()
  for trial in trials {
    if kept.any(other => other.box.beats(trial.box)) { continue }
    kept.retain(other => not trial.box.beats(other.box))
    kept.push(trial)
  }

  kept
}

pub fn total_volume(trials: [Trial]) -> Integer { volume.union(boxes_of(unbeaten(trials))) }

// Returns, for each trial, the volume that none of the others cover.
pub fn unique_volumes(trials: [Trial]) -> List<Integer> {
  boxes = boxes_of(trials)
  parallel.filled_by(boxes.size, at => volume.added(boxes[at], boxes[..at] + boxes[at + 1..]))
}
