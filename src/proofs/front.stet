part of front

pub proof fn matching_covers_as_much(worse: [Trial], better: [Trial]) {
  require every trial in worse { is_matched(trial, better) }
  claim volume_of(worse) <= volume_of(better)

  cells.grows(worse.map(trial => trial.box), better.map(trial => trial.box), max_axes)
}

proof fn more_rows_cover_as_much(
  measures: Measures,
  rows: [List<Int>],
  more_rows: [List<Int>],
  before: Batch,
  after: Batch,
) {
  require is_batch_of(before, rows, measures), is_batch_of(after, more_rows, measures)
  require every row in rows { more_rows.has(row) }
  claim volume_of(before.trials) <= volume_of(after.trials)

  prove every trial in before.trials { before.trials.map(each => each.scores).has(trial.scores) }
  prove every trial in before.trials { after.trials.map(each => each.scores).has(trial.scores) }

  matching_covers_as_much(before.trials, after.trials)
}

spec fn unique_cells(box: Box, is_tied: Bool, different: [Box]) -> Int {
  if is_tied { return 0 }
  cells.gain(box, different.filter(other => other != box), max_axes)
}

proof fn groups_mark_the_ties(groups: [Group], trials: [Trial], boxes: [Box], different: [Box]) {
  require are_groups_of(groups, trials), boxes == trials.map(trial => trial.box)
  require different == groups.map(group => group.box)
  claim every box: Box { different.has(box) == boxes.has(box) }
  claim every at, box in boxes {
    comes_again(boxes, at) == any group in groups { group.has_several and group.box == box }
  }
}

spec fn comes_again(boxes: [Box], at: Int) -> Bool {
  0 <= at < boxes.size and any other, box in boxes { other != at and box == boxes[at] }
}

proof fn unique_is_lost(trials: [Trial], boxes: [Box], different: [Box], at: Int, is_tied: Bool) {
  require 0 <= at < trials.size, boxes == trials.map(trial => trial.box)
  require every box: Box { different.has(box) == boxes.has(box) }
  require is_tied == comes_again(boxes, at)
  claim unique_cells(boxes[at], is_tied, different)
    == volume_of(trials) - volume_of(trials.without(at))

  box = boxes[at]
  others = boxes[..at] + boxes[at + 1..]
  prove others == trials.without(at).map(trial => trial.box)
  prove boxes == boxes[..at] + [box] + boxes[at + 1..]
  prove is_tied == others.has(box)
  if others.has(box) {
    cells.same_cover(others, boxes, max_axes)
  } else {
    rest = different.filter(other => other != box)
    prove every other: Box { rest.has(other) == others.has(other) }
    cells.same_cover(rest, others, max_axes)
    cells.same_cover(rest + [box], boxes, max_axes)
  }
}

proof fn boxes_mark_the_front(best: [Box], trials: [Trial]) {
  require are_unbeaten_boxes(best, trials)
  claim every trial in trials { best.has(trial.box) == not is_beaten(trial, trials) }
  claim every trial in trials {
    front_of(trials).has(trial) or is_beaten(trial, front_of(trials))
  }

  prove every box in best {
    any trial in front_of(trials) { trial.box == box }
  }
}

proof fn front_beats_the_rest(trials: [Trial], kept: [Trial]) {
  require kept == front_of(trials)
  require every trial in trials { kept.has(trial) or is_beaten(trial, kept) }
  claim trials.filter(trial => is_beaten(trial, kept))
    == trials.filter(trial => is_beaten(trial, trials))
  claim kept.size + trials.filter(trial => is_beaten(trial, trials)).size == trials.size

  filter_same(trials, trial => is_beaten(trial, kept), trial => is_beaten(trial, trials))
}
