part of front

pub proof fn matching_covers_as_much(worse: [Trial], better: [Trial]) {
  require every trial in worse { is_matched(trial, better) }
  claim cells_of(worse) <= cells_of(better)

  cells.grows(worse.map(trial => trial.box), better.map(trial => trial.box), max_axes)
}

spec fn unique_cells(trials: [Trial], at: Int) -> Int {
  require 0 <= at < trials.size

  boxes = trials.map(trial => trial.box)
  cells.gain(boxes[at], boxes[..at] + boxes[at + 1..], max_axes)
}

proof fn unique_is_lost(trials: [Trial], at: Int) {
  require 0 <= at < trials.size
  claim unique_cells(trials, at) == cells_of(trials) - cells_of(trials.without(at))

  boxes = trials.map(trial => trial.box)
  others = boxes[..at] + boxes[at + 1..]
  prove others == trials.without(at).map(trial => trial.box)
  cells.same_cover(others + [boxes[at]], boxes, max_axes)
}
