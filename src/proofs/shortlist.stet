part of shortlist

spec fn entrants(candidates: [Candidate]) -> [Trial] { candidates.map(each => each.trial) }

spec fn are_bounded(candidates: [Candidate], chosen: [Box]) -> Bool {
  every each in candidates { gain(each.trial, chosen) <= each.bound.value() }
}

proof fn bounds_last(candidates: [Candidate], chosen: [Box], next: Box) {
  require are_bounded(candidates, chosen)
  claim are_bounded(candidates, chosen + [next])

  prove every each in candidates {
    gain(each.trial, chosen + [next]) <= gain(each.trial, chosen)
  } by {
    cells.gains_diminish(each.trial.box, chosen, next, max_axes)
  }
}

proof fn front_gains_most(trials: [Trial], kept: [Trial], chosen: [Box]) {
  require every trial in trials { is_matched(trial, kept) }
  claim every trial in trials {
    any better in kept { gain(trial, chosen) <= gain(better, chosen) }
  }

  prove every trial in trials {
    every better in kept {
      if better.box.contains(trial.box) { gain(trial, chosen) <= gain(better, chosen) }
    }
  } by {
    cells.grows(chosen + [trial.box], chosen + [better.box], max_axes)
  }
}

// A row that beats an acceptable one is acceptable too, and so has a box.
proof fn beaten_by_a_row(
  measures: Measures,
  rows: [List<Int>],
  batch: Batch,
  trial: Trial,
  row: List<Int>,
) {
  require is_batch_of(batch, rows, measures), is_scored(trial, measures), rows.has(row)
  claim if scores_beat(measures, row, trial.scores) { is_beaten(trial, batch.trials) }

  if scores_beat(measures, row, trial.scores) {
    prove batch.trials.map(each => each.scores).has(row)
  }
}
