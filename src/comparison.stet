// What each of several batches offers that the rest don't.
part proofs/comparison

import big { Integer }
import parallel
import ./batches { Batch, Trial, boxes_of, pooled, trials_in }
import ./boxes { Box, max_axes }
import ./cells
import ./front { front_of, is_beaten, is_matched, matching_covers_as_much, volume_of }
import ./ties { are_first_of_each_tie, without_ties }
import ./volume

// `adds` is what the trial, by itself, would add to the other batches.
pub data Offer { trial: Trial, adds: Integer }

// `alone` is the part of `volume` that no other batch covers.
pub data Standing { volume: Integer, alone: Integer, offers: List<Offer> }

// `combined` is the volume of all the batches together. There's a standing for each, in order.
pub data Summary { combined: Integer, standings: List<Standing> }

// Works out the figures that the compare command prints.
pub fn summarize(batches: [Batch]) -> Summary {
  claim result.combined.value() == volume_of(trials_in(batches))
  claim result.standings.size == batches.size
  claim every at, each in result.standings {
    rivals = trials_in(batches.without(at))
    each.volume.value() == volume_of(batches[at].trials)
      and each.alone.value() == result.combined.value() - volume_of(rivals)
      and are_the_offers(each.offers, batches[at].trials, rivals)
  }

  claim every each in result.standings { 0 <= each.volume.value() <= result.combined.value() }

  // However the rivals are gathered, no batch gets credit for a tradeoff that another one has.
  claim every at, each in result.standings {
    every offer in each.offers {
      every other, batch in batches { other == at or not is_matched(offer.trial, batch.trials) }
    }
  }

  prove every at in 0..batches.size {
    volume_of(trials_in(batches.without(at)) + batches[at].trials) == volume_of(trials_in(batches))
      and volume_of(batches[at].trials) <= volume_of(trials_in(batches))
  } by {
    rivals_are_the_rest(batches, at)
  }

  prove every at in 0..batches.size {
    every other, batch in batches {
      other == at or every trial in batch.trials { trials_in(batches.without(at)).has(trial) }
    }
  } by {
    rivals_are_the_rest(batches, at)
  }

  Summary { combined: front.total_volume(pooled(batches)), standings: standings_of(batches) }
}

fn standings_of(batches: [Batch]) -> List<Standing> {
  claim result.size == batches.size
  claim every at, each in result {
    is_standing(each, batches[at].trials, trials_in(batches.without(at)))
  }

  // A beaten or tied rival makes no difference, so each batch drops its own before it's pooled.
  fronts = batches.map(batch => front.unbeaten_without_ties(batch.trials))
  var standings = List<Standing>()
  for at, batch in batches {
    found = standing(batch.trials, rivals_of(fronts, at))
    proof fronts_match_as_much(batches, fronts, at)
    proof only_the_best_rivals_matter(
      found,
      batch.trials,
      joined(fronts.without(at)),
      trials_in(batches.without(at)),
    )
    standings.push(found)
  }

  standings
}

spec fn joined(lists: [List<Trial>]) -> [Trial] { lists.flat_map(trials => trials) }

// Returns the trials of every list but the one at `ours`.
fn rivals_of(lists: [List<Trial>], ours: Size) -> List<Trial> {
  require ours < lists.size
  claim result == joined(lists.without(ours))

  lists[..ours].flat_map(trials => trials) + lists[ours + 1..].flat_map(trials => trials)
}

spec fn is_standing(standing: Standing, ours: [Trial], rivals: [Trial]) -> Bool {
  standing.volume.value() == volume_of(ours)
    and standing.alone.value() == volume_of(rivals + ours) - volume_of(rivals)
    and are_the_offers(standing.offers, ours, rivals)
}

fn standing(ours: [Trial], rivals: [Trial]) -> Standing {
  claim is_standing(result, ours, rivals)

  offers = offered_alone(ours, rivals)
  offered = without_ties(offers.map(offer => offer.trial))
  proof offers_cover_the_rest(offers, offered, ours, rivals)
  Standing {
    volume: front.total_volume(ours),
    alone: volume.added_together(boxes_of(offered), boxes_of(rivals)),
    offers,
  }
}

spec fn is_ours_alone(trial: Trial, ours: [Trial], rivals: [Trial]) -> Bool {
  ours.has(trial) and not is_beaten(trial, ours) and not is_matched(trial, rivals)
}

spec fn are_the_offers(offers: [Offer], ours: [Trial], rivals: [Trial]) -> Bool {
  offers.map(offer => offer.trial) == front_of(ours).filter(trial => not is_matched(trial, rivals))
    and (every offer in offers {
      is_ours_alone(offer.trial, ours, rivals)
        and offer.adds.value() == volume_of(rivals + [offer.trial]) - volume_of(rivals)
    })
    and every trial in ours {
      if is_ours_alone(trial, ours, rivals) {
        any offer in offers { offer.trial == trial }
      }
    }
}

fn offered_alone(ours: [Trial], rivals: [Trial]) -> List<Offer> {
  claim are_the_offers(result, ours, rivals)

  unmatched =
    front.unbeaten(ours).filter(trial => not rivals.any(rival => rival.box.contains(trial.box)))
  prove unmatched == front_of(ours).filter(trial => not is_matched(trial, rivals)) by {
    filter_same(
      front_of(ours),
      trial => not rivals.any(rival => rival.box.contains(trial.box)),
      trial => not is_matched(trial, rivals),
    )
  }

  prove every trial in unmatched { is_ours_alone(trial, ours, rivals) }
  prove every trial in ours {
    if is_ours_alone(trial, ours, rivals) { unmatched.has(trial) }
  }

  rival_boxes = boxes_of(rivals)
  prove every trial in unmatched {
    cells.gain(trial.box, rival_boxes, max_axes) == volume_of(rivals + [trial]) - volume_of(rivals)
  }

  gains = gains_of(unmatched, rival_boxes)
  unmatched.map(trial => Offer { trial, adds: gains.get(trial.box) else never })
}

// Returns what each trial's box, by itself, adds to the rivals.
fn gains_of(trials: [Trial], rivals: [Box]) -> Map<Box, Integer> {
  claim every trial in trials {
    result.get(trial.box) is some(adds) and adds.value() == cells.gain(trial.box, rivals, max_axes)
  }

  groups = ties.groups(trials)
  Map.of_pairs(parallel.map(groups, group => (group.box, volume.added(group.box, rivals))))
}
