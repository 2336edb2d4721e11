// The results that nothing beats, which are known as the Pareto front, and what each contributes.
part proofs/front

import big { Integer }
import parallel
import ./batches { Batch, Trial, boxes_of, is_batch_of }
import ./boxes { Box, max_axes }
import ./cells
import ./measures { Measures }
import ./ties { Group, are_first_of_each_tie, are_groups_of }
import ./volume

pub spec fn is_beaten(trial: Trial, trials: [Trial]) -> Bool {
  any other in trials { other.box.beats(trial.box) }
}

// True if one of `trials` is at least as good as this one on every measure.
pub spec fn is_matched(trial: Trial, trials: [Trial]) -> Bool {
  any other in trials { other.box.contains(trial.box) }
}

pub spec fn volume_of(trials: [Trial]) -> Int {
  cells.count(trials.map(trial => trial.box), max_axes)
}

pub spec fn front_of(trials: [Trial]) -> [Trial] {
  trials.filter(trial => not is_beaten(trial, trials))
}

// Keeps the trials in their order. Trials with the same scores don't beat each other.
pub fn unbeaten(trials: [Trial]) -> List<Trial> {
  claim result == front_of(trials)
  claim every trial in result { trials.has(trial) and not is_beaten(trial, trials) }
  claim every trial in trials { result.has(trial) or is_beaten(trial, result) }

  // A trial that was kept twice would seem to contribute nothing.
  claim every trial in result { result.count_of(trial) == trials.count_of(trial) }

  boxes = unbeaten_boxes(trials)
  best = Set.of(boxes)
  proof boxes_mark_the_front(boxes, trials)
  proof filter_same(trials, trial => best.has(trial.box), trial => not is_beaten(trial, trials))
  trials.filter(trial => best.has(trial.box))
}

// Nothing beats any of `few`, and between them they match all of `trials`. That's true of the whole
// front, and stays true if ties are left out of it.
pub spec fn spans_front(few: [Trial], trials: [Trial]) -> Bool {
  (every trial in few { trials.has(trial) and not is_beaten(trial, trials) })
    and every trial in trials { is_matched(trial, few) }
}

// Keeps the first trial with each unbeaten box. The rest would only slow a measurement.
pub fn unbeaten_without_ties(trials: [Trial]) -> List<Trial> {
  claim are_first_of_each_tie(result, front_of(trials))
  claim spans_front(result, trials) and spans_front(front_of(trials), trials)

  ties.without_ties(unbeaten(trials))
}

spec fn are_unbeaten_boxes(best: [Box], trials: [Trial]) -> Bool {
  (every box in best {
    any trial in trials { trial.box == box }
  })
    and (every box in best {
      every trial in trials { not trial.box.beats(box) }
    })
    and every trial in trials {
      any box in best { box.contains(trial.box) }
    }
}

// The search for the front. It skips a tied trial just as it does a beaten one, so it's no slower
// for ties, and needn't group them first.
fn unbeaten_boxes(trials: [Trial]) -> List<Box> {
  claim are_unbeaten_boxes(result, trials)

  var best = List<Box>()
  for at, trial in trials {
    invariant are_unbeaten_boxes(best, trials[..at])

    if best.any(box => box.contains(trial.box)) { continue }
    best.retain(box => not trial.box.contains(box))
    best.push(trial.box)
  }

  best
}

pub fn total_volume(trials: [Trial]) -> Integer {
  claim result.value() == volume_of(trials)

  best = unbeaten_boxes(trials)
  proof cells.same_cover(best, trials.map(trial => trial.box), max_axes)
  volume.union(best)
}

// These two are about rows of scores, and not trials, since a new row can change the others' names.
// It may go anywhere in the file, and needn't be acceptable.
pub proof fn adding_never_lowers_the_total(
  measures: Measures,
  rows: [List<Int>],
  more_rows: [List<Int>],
  before: Batch,
  after: Batch,
) {
  require is_batch_of(before, rows, measures), is_batch_of(after, more_rows, measures)
  require every row in rows { more_rows.has(row) }
  claim total_volume(before.trials).value() <= total_volume(after.trials).value()

  more_rows_cover_as_much(measures, rows, more_rows, before, after)
}

pub proof fn duplicates_never_change_the_total(
  measures: Measures,
  rows: [List<Int>],
  more_rows: [List<Int>],
  before: Batch,
  after: Batch,
) {
  require is_batch_of(before, rows, measures), is_batch_of(after, more_rows, measures)
  require every row in rows { more_rows.has(row) }
  require every row in more_rows { rows.has(row) }
  claim total_volume(before.trials).value() == total_volume(after.trials).value()

  more_rows_cover_as_much(measures, rows, more_rows, before, after)

  // It holds the other way round too, so the totals are equal.
  more_rows_cover_as_much(measures, more_rows, rows, after, before)
}

// `unique` is the volume that no other kept trial covers.
pub data Kept { trial: Trial, unique: Integer }

// `winner` is the position, among the kept trials, of the first that beats this one.
pub data Beaten { trial: Trial, winner: Size }

pub spec fn has_first_winner(beaten: Beaten, kept: [Trial]) -> Bool {
  beaten.winner < kept.size
    and kept[beaten.winner].box.beats(beaten.trial.box)
    and every earlier in 0..beaten.winner { not kept[earlier].box.beats(beaten.trial.box) }
}

pub data Summary { total: Integer, kept: List<Kept>, beaten: List<Beaten> }

// Works out the figures that the volume command prints.
pub fn summarize(trials: [Trial]) -> Summary {
  spec best = front_of(trials)
  claim result.total.value() == volume_of(trials) and result.total.value() == volume_of(best)
  claim result.kept.size + result.beaten.size == trials.size
  claim result.kept.map(each => each.trial) == best
  claim every at, each in result.kept {
    each.unique.value() == volume_of(best) - volume_of(best.without(at))
  }

  claim every each in result.kept { 0 <= each.unique.value() <= result.total.value() }
  claim result.beaten.map(each => each.trial) == trials.filter(trial => is_beaten(trial, trials))
  claim every each in result.beaten { has_first_winner(each, best) }

  kept = unbeaten(trials)
  uniques = unique_volumes(kept)
  proof front_beats_the_rest(trials, kept)
  proof matching_covers_as_much(kept, trials)
  proof matching_covers_as_much(trials, kept)
  Summary {
    total: total_volume(kept),
    kept: List.filled_by(kept.size, at => Kept { trial: kept[at], unique: uniques[at] }),
    beaten: beaten_by(kept, trials),
  }
}

pub fn beaten_by(kept: [Trial], trials: [Trial]) -> List<Beaten> {
  claim result.map(each => each.trial) == trials.filter(trial => is_beaten(trial, kept))
  claim every each in result { has_first_winner(each, kept) }

  groups = ties.groups(kept)
  var beaten = List<Beaten>()
  for trial in trials {
    if groups.first_where(group => group.box.beats(trial.box)) is some(winners) {
      beaten.push(Beaten { trial, winner: winners.first })
    }
  }

  beaten
}

// Returns, for each trial, the volume that none of the others cover.
pub fn unique_volumes(trials: [Trial]) -> List<Integer> {
  claim result.size == trials.size
  claim every unique in result { unique.value() >= 0 }
  claim every at, unique in result {
    unique.value() == volume_of(trials) - volume_of(trials.without(at))
  }

  boxes = boxes_of(trials)
  groups = ties.groups(trials)
  different = groups.map(group => group.box)
  tied = Set.of(groups.filter(group => group.has_several).map(group => group.box))
  proof groups_mark_the_ties(groups, trials, boxes, different)
  prove every box: Box {
    tied.has(box) == any group in groups { group.has_several and group.box == box }
  }

  prove every at in 0..trials.size {
    unique_cells(boxes[at], tied.has(boxes[at]), different)
      == volume_of(trials) - volume_of(trials.without(at))
  } by {
    unique_is_lost(trials, boxes, different, at, tied.has(boxes[at]))
  }

  parallel.filled_by(boxes.size, at => {
    if tied.has(boxes[at]) { return Integer.from_int(0) }
    volume.added(boxes[at], different.filter(other => other != boxes[at]))
  })
}
