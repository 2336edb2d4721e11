part of front

pub proof fn matching_covers_as_much(worse: [Trial], better: [Trial]) {
  require every trial in worse { is_matched(trial, better) }
  claim cells_of(worse) <= cells_of(better)

  cells.grows(worse.map(trial => trial.box), better.map(trial => trial.box), max_axes)
}

proof fn more_rows_cover_as_much(
  measures: Measures,
  rows: [List<Int>],
  more_rows: [List<Int>],
  before: Batch,
  after: Batch,
) {
  require is_batch_of(before, rows, measures), is_batch_of(after, more_rows, measures)
  require every row in rows { more_rows.has(row) }
  claim cells_of(before.trials) <= cells_of(after.trials)

  prove every trial in before.trials { before.trials.map(each => each.scores).has(trial.scores) }
  prove every trial in before.trials { after.trials.map(each => each.scores).has(trial.scores) }

  matching_covers_as_much(before.trials, after.trials)
}

spec fn unique_cells(trials: [Trial], at: Int) -> Int {
  require 0 <= at < trials.size

  boxes = trials.map(trial => trial.box)
  cells.gain(boxes[at], boxes[..at] + boxes[at + 1..], max_axes)
}

proof fn unique_is_lost(trials: [Trial], at: Int) {
  require 0 <= at < trials.size
  claim unique_cells(trials, at) == cells_of(trials) - cells_of(trials.without(at))

  boxes = trials.map(trial => trial.box)
  others = boxes[..at] + boxes[at + 1..]
  prove others == trials.without(at).map(trial => trial.box)
  cells.same_cover(others + [boxes[at]], boxes, max_axes)
}

// What one more trial does to the front.
proof fn front_grows(trials: [Trial], next: Trial) {
  claim front_of(trials + [next])
    == if is_beaten(next, trials) {
      front_of(trials)
    } else {
      front_of(trials).filter(trial => not next.box.beats(trial.box)) + [next]
    }

  all = trials + [next]
  filter_join(trials, [next], trial => not is_beaten(trial, all))
  filter_same(
    trials,
    trial => not is_beaten(trial, all),
    trial => not is_beaten(trial, trials) and not next.box.beats(trial.box),
  )
  filter_twice(
    trials,
    trial => not is_beaten(trial, trials),
    trial => not next.box.beats(trial.box),
  )

  // Whatever `next` beats was already beaten, by the trial that beats `next`.
  if is_beaten(next, trials) {
    filter_all(front_of(trials), trial => not next.box.beats(trial.box))
  }
}

proof fn filter_twice(trials: [Trial], first: fn(Trial) -> Bool, second: fn(Trial) -> Bool) {
  claim trials.filter(first).filter(second)
    == trials.filter(trial => first(trial) and second(trial))
}

proof fn front_beats_the_rest(trials: [Trial], kept: [Trial]) {
  require kept == front_of(trials)
  require every trial in trials { kept.has(trial) or is_beaten(trial, kept) }
  claim trials.filter(trial => is_beaten(trial, kept))
    == trials.filter(trial => is_beaten(trial, trials))
  claim kept.size + trials.filter(trial => is_beaten(trial, trials)).size == trials.size

  filter_same(trials, trial => is_beaten(trial, kept), trial => is_beaten(trial, trials))
}
