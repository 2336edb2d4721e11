part of shortlist

spec fn entrants(candidates: [Candidate]) -> [Trial] { candidates.map(each => each.trial) }

spec fn are_bounded(candidates: [Candidate], chosen: [Box]) -> Bool {
  every each in candidates { gain(each.trial, chosen) <= each.bound.value() }
}

proof fn bounds_last(candidates: [Candidate], chosen: [Box], next: Box) {
  require are_bounded(candidates, chosen)
  claim are_bounded(candidates, chosen + [next])

  prove every each in candidates {
    gain(each.trial, chosen + [next]) <= gain(each.trial, chosen)
  } by {
    cells.gains_diminish(each.trial.box, chosen, next, max_axes)
  }
}

proof fn front_gains_most(trials: [Trial], unbeaten: [Trial], chosen: [Box]) {
  require every trial in trials { is_matched(trial, unbeaten) }
  claim every trial in trials {
    any better in unbeaten { gain(trial, chosen) <= gain(better, chosen) }
  }

  prove every trial in trials {
    every better in unbeaten {
      if better.box.contains(trial.box) { gain(trial, chosen) <= gain(better, chosen) }
    }
  } by {
    cells.grows(chosen + [trial.box], chosen + [better.box], max_axes)
  }
}

proof fn later_ties_never_win(
  picks: [Pick],
  contenders: [Trial],
  unbeaten: [Trial],
  in_use: [Trial],
  first: Trial?,
) {
  require are_first_of_each_tie(contenders, unbeaten), is_greedy(picks, contenders, in_use, first)
  claim is_greedy(picks, unbeaten, in_use, first)

  prove every at, pick in picks {
    is_next(pick, boxes_built(in_use, picks[..at]), unbeaten, if at == 0 { first } else { none })
  } by {
    if at > 0 or first is none {
      first_tie_wins(pick, boxes_built(in_use, picks[..at]), contenders, unbeaten)
    }
  }
}

proof fn first_tie_wins(pick: Pick, chosen: [Box], contenders: [Trial], unbeaten: [Trial]) {
  require are_first_of_each_tie(contenders, unbeaten),
    is_best(pick, chosen, contenders),
    wins_ties(pick.trial, chosen, contenders)
  claim is_best(pick, chosen, unbeaten) and wins_ties(pick.trial, chosen, unbeaten)
}

proof fn same_start(best_in_use: [Trial], in_use: [Trial], picks: [Pick]) {
  require spans_front(best_in_use, in_use)
  claim volume_built(best_in_use, picks) == volume_built(in_use, picks)
  claim every trial: Trial {
    gain(trial, boxes_built(best_in_use, picks)) == gain(trial, boxes_built(in_use, picks))
  }

  cells.same_cover(boxes_built(best_in_use, picks), boxes_built(in_use, picks), max_axes)
  prove every trial: Trial {
    gain(trial, boxes_built(best_in_use, picks)) == gain(trial, boxes_built(in_use, picks))
  } by {
    cells.same_cover(
      boxes_built(best_in_use, picks) + [trial.box],
      boxes_built(in_use, picks) + [trial.box],
      max_axes,
    )
  }
}

proof fn only_the_best_in_use_matter(
  picks: [Pick],
  contenders: [Trial],
  best_in_use: [Trial],
  in_use: [Trial],
  first: Trial?,
) {
  require spans_front(best_in_use, in_use), is_greedy(picks, contenders, best_in_use, first)
  claim is_greedy(picks, contenders, in_use, first)
  claim every at in 0..=picks.size {
    volume_built(best_in_use, picks[..at]) == volume_built(in_use, picks[..at])
  }

  claim volume_built(best_in_use, picks) == volume_built(in_use, picks)

  same_start(best_in_use, in_use, picks)
  prove every at in 0..=picks.size {
    volume_built(best_in_use, picks[..at]) == volume_built(in_use, picks[..at])
  } by {
    same_start(best_in_use, in_use, picks[..at])
  }

  prove every at, pick in picks {
    is_next(pick, boxes_built(in_use, picks[..at]), contenders, if at == 0 { first } else { none })
  } by {
    same_start(best_in_use, in_use, picks[..at])
  }
}

proof fn best_of_the_front_is_best(
  picks: [Pick],
  unbeaten: [Trial],
  trials: [Trial],
  in_use: [Trial],
  first: Trial?,
) {
  require spans_front(unbeaten, trials), is_greedy(picks, unbeaten, in_use, first)
  claim every at, pick in picks {
    (at == 0 and first is not none) or is_best(pick, boxes_built(in_use, picks[..at]), trials)
  } by {
    front_gains_most(trials, unbeaten, boxes_built(in_use, picks[..at]))
  }
}

// A result that a design in use matches would add nothing.
proof fn picks_are_new(picks: [Pick], unbeaten: [Trial], in_use: [Trial], first: Trial?) {
  require is_greedy(picks, unbeaten, in_use, first)
  require if first is some(trial) {
    unbeaten.has(trial) and gain(trial, boxes_built(in_use, [])) > 0
  }

  claim every pick in picks { unbeaten.has(pick.trial) and pick.adds.value() > 0 }
  claim every at, pick in picks { pick.covered.value() > 0 } by {
    prove boxes_built(in_use, picks[..at + 1])
      == boxes_built(in_use, picks[..at]) + [pick.trial.box]
  }

  claim every at, pick in picks { not is_matched(pick.trial, in_use) } by {
    spec chosen = boxes_built(in_use, picks[..at])
    if is_matched(pick.trial, in_use) { cells.grows(chosen + [pick.trial.box], chosen, max_axes) }
  }
}

proof fn fronts_cover_as_much(
  best_in_use: [Trial],
  in_use: [Trial],
  contenders: [Trial],
  trials: [Trial],
) {
  require spans_front(best_in_use, in_use), spans_front(contenders, trials)
  claim volume_of(best_in_use) == volume_of(in_use)
  claim volume_of(best_in_use + contenders) == volume_of(in_use + trials)

  matching_covers_as_much(best_in_use, in_use)
  matching_covers_as_much(in_use, best_in_use)
  matching_covers_as_much(best_in_use + contenders, in_use + trials)
  matching_covers_as_much(in_use + trials, best_in_use + contenders)
}

// They cover just as much once nothing is left to gain.
proof fn picks_cover_no_more(picks: [Pick], trials: [Trial], in_use: [Trial]) {
  require every pick in picks { is_matched(pick.trial, trials) }
  claim volume_built(in_use, picks) <= volume_of(in_use + trials)
  claim every at in 0..picks.size {
    volume_built(in_use, picks[..at + 1]) <= volume_built(in_use, picks)
  }

  claim if is_exhausted(trials, boxes_built(in_use, picks)) {
    volume_built(in_use, picks) == volume_of(in_use + trials)
  }

  spec all = (in_use + trials).map(trial => trial.box)
  cells.grows(boxes_built(in_use, picks), all, max_axes)
  prove every at in 0..picks.size {
    volume_built(in_use, picks[..at + 1]) <= volume_built(in_use, picks)
  } by {
    cells.grows(boxes_built(in_use, picks[..at + 1]), boxes_built(in_use, picks), max_axes)
  }

  if is_exhausted(trials, boxes_built(in_use, picks)) {
    cells.nothing_to_gain(trials.map(trial => trial.box), boxes_built(in_use, picks), max_axes)
    cells.grows(all, boxes_built(in_use, picks) + trials.map(trial => trial.box), max_axes)
  }
}

// A row that beats an acceptable one is acceptable too, and so has a box.
proof fn beaten_by_a_row(
  measures: Measures,
  rows: [List<Int>],
  batch: Batch,
  trial: Trial,
  row: List<Int>,
) {
  require is_batch_of(batch, rows, measures), is_scored(trial, measures), rows.has(row)
  claim if scores_beat(measures, row, trial.scores) { is_beaten(trial, batch.trials) }

  if scores_beat(measures, row, trial.scores) {
    prove batch.trials.map(each => each.scores).has(row)
  }
}
