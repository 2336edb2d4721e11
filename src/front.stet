// The results that nothing beats, which are known as the Pareto front, and what each contributes.
part proofs/front

import big { Integer }
import parallel
import ./batches { Trial, boxes_of }
import ./boxes { max_axes }
import ./cells
import ./volume

pub spec fn is_beaten(trial: Trial, trials: [Trial]) -> Bool {
  any other in trials { other.box.beats(trial.box) }
}

// True if one of `trials` is at least as good as this one on every measure.
pub spec fn is_matched(trial: Trial, trials: [Trial]) -> Bool {
  any other in trials { other.box.contains(trial.box) }
}

pub spec fn cells_of(trials: [Trial]) -> Int {
  cells.count(trials.map(trial => trial.box), max_axes)
}

// Keeps the trials in their order. Trials with the same scores don't beat each other.
pub fn unbeaten(trials: [Trial]) -> List<Trial> {
  claim every trial in result { trials.has(trial) and not is_beaten(trial, trials) }
  claim every trial in trials { result.has(trial) or is_beaten(trial, result) }

  // A trial that was kept twice would seem to contribute nothing.
  claim every trial in result { result.count_of(trial) == trials.count_of(trial) }

  var kept = List<Trial>()
  for at, trial in trials {
    invariant every each in kept { trials[..at].has(each) and not is_beaten(each, trials[..at]) }
    invariant every each in trials[..at] { kept.has(each) or is_beaten(each, kept) }
    invariant every each in kept { kept.count_of(each) == trials[..at].count_of(each) }

    if kept.any(other => other.box.beats(trial.box)) { continue }
    kept.retain(other => not trial.box.beats(other.box))
    kept.push(trial)
  }

  kept
}

pub fn total_volume(trials: [Trial]) -> Integer {
  claim result.value() == cells_of(trials)

  kept = unbeaten(trials)
  proof matching_covers_as_much(kept, trials)
  proof matching_covers_as_much(trials, kept)
  volume.union(boxes_of(kept))
}

pub proof fn adding_never_lowers_the_total(before: [Trial], after: [Trial]) {
  require every trial in before { after.has(trial) }
  claim total_volume(before).value() <= total_volume(after).value()

  matching_covers_as_much(before, after)
}

// A duplicate may have another name, and may go anywhere in the batch.
pub proof fn duplicates_never_change_the_total(before: [Trial], after: [Trial]) {
  require every trial in before { after.has(trial) }
  require every trial in after {
    any original in before { original.box == trial.box }
  }

  claim total_volume(before).value() == total_volume(after).value()

  matching_covers_as_much(before, after)
  matching_covers_as_much(after, before)
}

// Returns, for each trial, the volume that none of the others cover.
pub fn unique_volumes(trials: [Trial]) -> List<Integer> {
  claim result.size == trials.size
  claim every at, unique in result {
    unique.value() == cells_of(trials) - cells_of(trials.without(at))
  }

  prove every at in 0..trials.size {
    unique_cells(trials, at) == cells_of(trials) - cells_of(trials.without(at))
  } by {
    unique_is_lost(trials, at)
  }

  boxes = boxes_of(trials)
  parallel.filled_by(boxes.size, at => volume.added(boxes[at], boxes[..at] + boxes[at + 1..]))
}
