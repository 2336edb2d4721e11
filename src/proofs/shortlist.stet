part of shortlist

spec fn entrants(candidates: [Candidate]) -> [Trial] { candidates.map(each => each.trial) }

spec fn are_bounded(candidates: [Candidate], chosen: [Box]) -> Bool {
  every each in candidates { gain(each.trial, chosen) <= each.bound.value() }
}

proof fn bounds_last(candidates: [Candidate], chosen: [Box], next: Box) {
  require are_bounded(candidates, chosen)
  claim are_bounded(candidates, chosen + [next])

  prove every each in candidates {
    gain(each.trial, chosen + [next]) <= gain(each.trial, chosen)
  } by {
    cells.gains_diminish(each.trial.box, chosen, next, max_axes)
  }
}

proof fn front_gains_most(trials: [Trial], kept: [Trial], chosen: [Box]) {
  require every trial in trials { is_matched(trial, kept) }
  claim every trial in trials {
    any better in kept { gain(trial, chosen) <= gain(better, chosen) }
  }

  prove every trial in trials {
    every better in kept {
      if better.box.contains(trial.box) { gain(trial, chosen) <= gain(better, chosen) }
    }
  } by {
    cells.grows(chosen + [trial.box], chosen + [better.box], max_axes)
  }
}

proof fn later_ties_never_win(
  picks: [Pick],
  few: [Trial],
  kept: [Trial],
  in_use: [Trial],
  first: Trial?,
) {
  require are_first_of_each_tie(few, kept), is_greedy(picks, few, in_use, first)
  claim is_greedy(picks, kept, in_use, first)

  prove every at, pick in picks {
    is_next(pick, cover(in_use, picks[..at]), kept, if at == 0 { first } else { none })
  } by {
    if at > 0 or first is none { first_tie_wins(pick, cover(in_use, picks[..at]), few, kept) }
  }
}

proof fn first_tie_wins(pick: Pick, chosen: [Box], few: [Trial], kept: [Trial]) {
  require are_first_of_each_tie(few, kept),
    is_best(pick, chosen, few),
    wins_ties(pick.trial, chosen, few)
  claim is_best(pick, chosen, kept) and wins_ties(pick.trial, chosen, kept)
}

proof fn same_start(base: [Trial], in_use: [Trial], picks: [Pick]) {
  require spans_front(base, in_use)
  claim cells_in(base, picks) == cells_in(in_use, picks)
  claim every trial: Trial {
    gain(trial, cover(base, picks)) == gain(trial, cover(in_use, picks))
  }

  cells.same_cover(cover(base, picks), cover(in_use, picks), max_axes)
  prove every trial: Trial {
    gain(trial, cover(base, picks)) == gain(trial, cover(in_use, picks))
  } by {
    cells.same_cover(cover(base, picks) + [trial.box], cover(in_use, picks) + [trial.box], max_axes)
  }
}

proof fn only_the_best_in_use_matter(
  picks: [Pick],
  kept: [Trial],
  base: [Trial],
  in_use: [Trial],
  first: Trial?,
) {
  require spans_front(base, in_use), is_greedy(picks, kept, base, first)
  claim is_greedy(picks, kept, in_use, first)
  claim every at in 0..=picks.size { cells_in(base, picks[..at]) == cells_in(in_use, picks[..at]) }
  claim cells_in(base, picks) == cells_in(in_use, picks)

  same_start(base, in_use, picks)
  prove every at in 0..=picks.size {
    cells_in(base, picks[..at]) == cells_in(in_use, picks[..at])
  } by {
    same_start(base, in_use, picks[..at])
  }

  prove every at, pick in picks {
    is_next(pick, cover(in_use, picks[..at]), kept, if at == 0 { first } else { none })
  } by {
    same_start(base, in_use, picks[..at])
  }
}

proof fn best_of_the_front_is_best(
  picks: [Pick],
  kept: [Trial],
  trials: [Trial],
  in_use: [Trial],
  first: Trial?,
) {
  require spans_front(kept, trials), is_greedy(picks, kept, in_use, first)
  claim every at, pick in picks {
    (at == 0 and first is not none) or is_best(pick, cover(in_use, picks[..at]), trials)
  } by {
    front_gains_most(trials, kept, cover(in_use, picks[..at]))
  }
}

// A result that a design in use matches would add nothing.
proof fn picks_are_new(picks: [Pick], kept: [Trial], in_use: [Trial], first: Trial?) {
  require is_greedy(picks, kept, in_use, first)
  require if first is some(trial) { kept.has(trial) and gain(trial, cover(in_use, [])) > 0 }
  claim every pick in picks { kept.has(pick.trial) and pick.adds.value() > 0 }
  claim every at, pick in picks { pick.covered.value() > 0 } by {
    prove cover(in_use, picks[..at + 1]) == cover(in_use, picks[..at]) + [pick.trial.box]
  }

  claim every at, pick in picks { not is_matched(pick.trial, in_use) } by {
    spec chosen = cover(in_use, picks[..at])
    if is_matched(pick.trial, in_use) { cells.grows(chosen + [pick.trial.box], chosen, max_axes) }
  }
}

proof fn fronts_cover_as_much(base: [Trial], in_use: [Trial], kept: [Trial], trials: [Trial]) {
  require spans_front(base, in_use), spans_front(kept, trials)
  claim cells_of(base) == cells_of(in_use)
  claim cells_of(base + kept) == cells_of(in_use + trials)

  matching_covers_as_much(base, in_use)
  matching_covers_as_much(in_use, base)
  matching_covers_as_much(base + kept, in_use + trials)
  matching_covers_as_much(in_use + trials, base + kept)
}

// They cover just as much once nothing is left to gain.
proof fn picks_cover_no_more(picks: [Pick], trials: [Trial], in_use: [Trial]) {
  require every pick in picks { is_matched(pick.trial, trials) }
  claim cells_in(in_use, picks) <= cells_of(in_use + trials)
  claim every at in 0..picks.size { cells_in(in_use, picks[..at + 1]) <= cells_in(in_use, picks) }
  claim if is_exhausted(trials, cover(in_use, picks)) {
    cells_in(in_use, picks) == cells_of(in_use + trials)
  }

  spec all = (in_use + trials).map(trial => trial.box)
  cells.grows(cover(in_use, picks), all, max_axes)
  prove every at in 0..picks.size {
    cells_in(in_use, picks[..at + 1]) <= cells_in(in_use, picks)
  } by {
    cells.grows(cover(in_use, picks[..at + 1]), cover(in_use, picks), max_axes)
  }

  if is_exhausted(trials, cover(in_use, picks)) {
    cells.nothing_to_gain(trials.map(trial => trial.box), cover(in_use, picks), max_axes)
    cells.grows(all, cover(in_use, picks) + trials.map(trial => trial.box), max_axes)
  }
}

// A row that beats an acceptable one is acceptable too, and so has a box.
proof fn beaten_by_a_row(
  measures: Measures,
  rows: [List<Int>],
  batch: Batch,
  trial: Trial,
  row: List<Int>,
) {
  require is_batch_of(batch, rows, measures), is_scored(trial, measures), rows.has(row)
  claim if scores_beat(measures, row, trial.scores) { is_beaten(trial, batch.trials) }

  if scores_beat(measures, row, trial.scores) {
    prove batch.trials.map(each => each.scores).has(row)
  }
}
