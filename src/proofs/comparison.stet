part of comparison

spec fn match_each_other(a: [Trial], b: [Trial]) -> Bool {
  (every trial in a { is_matched(trial, b) }) and every trial in b { is_matched(trial, a) }
}

proof fn same_volume(a: [Trial], b: [Trial]) {
  require match_each_other(a, b)
  claim volume_of(a) == volume_of(b)

  matching_covers_as_much(a, b)
  matching_covers_as_much(b, a)
}

proof fn fronts_match_as_much(batches: [Batch], fronts: [List<Trial>], ours: Int) {
  require fronts.size == batches.size, 0 <= ours < batches.size
  require every at, batch in batches { match_each_other(fronts[at], batch.trials) }
  claim match_each_other(joined(fronts.without(ours)), trials_in(batches.without(ours)))

  pools_match(fronts.without(ours), batches.without(ours))
}

proof fn pools_match(a: [List<Trial>], b: [Batch]) {
  require a.size == b.size, every at in 0..a.size { match_each_other(a[at], b[at].trials) }
  claim match_each_other(joined(a), trials_in(b))
}

proof fn only_the_best_rivals_matter(
  found: Standing,
  ours: [Trial],
  best: [Trial],
  rivals: [Trial],
) {
  require match_each_other(best, rivals), is_standing(found, ours, best)
  claim is_standing(found, ours, rivals)

  same_volume(best, rivals)
  same_volume(best + ours, rivals + ours)
  prove every trial: Trial { is_matched(trial, best) == is_matched(trial, rivals) }
  filter_same(
    front_of(ours),
    trial => not is_matched(trial, best),
    trial => not is_matched(trial, rivals),
  )
  prove every offer in found.offers {
    volume_of(best + [offer.trial]) == volume_of(rivals + [offer.trial])
  } by {
    same_volume(best + [offer.trial], rivals + [offer.trial])
  }
}

// Whatever a batch doesn't offer is matched by one of its offers, or by a rival.
proof fn offers_cover_the_rest(offers: [Offer], offered: [Trial], ours: [Trial], rivals: [Trial]) {
  require are_the_offers(offers, ours, rivals),
    are_first_of_each_tie(offered, offers.map(offer => offer.trial))
  require match_each_other(front_of(ours), ours)
  claim volume_of(rivals + offered) == volume_of(rivals + ours)

  prove every trial in front_of(ours) { is_matched(trial, rivals + offered) }

  same_volume(rivals + offered, rivals + ours)
}

proof fn rivals_are_the_rest(batches: [Batch], ours: Int) {
  require 0 <= ours < batches.size

  spec rivals = trials_in(batches.without(ours))
  claim volume_of(rivals + batches[ours].trials) == volume_of(trials_in(batches))
  claim volume_of(batches[ours].trials) <= volume_of(trials_in(batches))
  claim every other, batch in batches {
    other == ours or every trial in batch.trials { rivals.has(trial) }
  }

  before = batches[..ours]
  after = batches[ours + 1..]
  flat_map_join(before, after, batch => batch.trials)
  prove rivals == trials_in(before) + trials_in(after)
  prove batches == before + [batches[ours]] + after
  prove trials_in(batches) == trials_in(before) + batches[ours].trials + trials_in(after)
  matching_covers_as_much(batches[ours].trials, trials_in(batches))
  matching_covers_as_much(rivals + batches[ours].trials, trials_in(batches))
  matching_covers_as_much(trials_in(batches), rivals + batches[ours].trials)
}
