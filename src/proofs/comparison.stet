part of comparison

proof fn only_the_best_rivals_matter(trial: Trial, best: [Trial], rivals: [Trial]) {
  require every rival in best { rivals.has(rival) }
  require every rival in rivals { is_matched(rival, best) }
  claim cells.gain(trial.box, best.map(rival => rival.box), max_axes)
    == cells_of(rivals + [trial]) - cells_of(rivals)

  matching_covers_as_much(best, rivals)
  matching_covers_as_much(rivals, best)
  matching_covers_as_much(best + [trial], rivals + [trial])
  matching_covers_as_much(rivals + [trial], best + [trial])
}

proof fn rivals_are_the_rest(batches: [Batch], ours: Int) {
  require 0 <= ours < batches.size

  spec rivals = trials_in(batches.without(ours))
  claim cells_of(rivals + batches[ours].trials) == cells_of(trials_in(batches))
  claim cells_of(batches[ours].trials) <= cells_of(trials_in(batches))
  claim every other, batch in batches {
    other == ours or every trial in batch.trials { rivals.has(trial) }
  }

  before = batches[..ours]
  after = batches[ours + 1..]
  flat_map_join(before, after, batch => batch.trials)
  prove rivals == trials_in(before) + trials_in(after)
  prove batches == before + [batches[ours]] + after
  prove trials_in(batches) == trials_in(before) + batches[ours].trials + trials_in(after)
  matching_covers_as_much(batches[ours].trials, trials_in(batches))
  matching_covers_as_much(rivals + batches[ours].trials, trials_in(batches))
  matching_covers_as_much(trials_in(batches), rivals + batches[ours].trials)
}
