// Trials are tied if they have the same box. A log of repeated trials can be nearly all ties, so
// whatever is searched or measured for each trial should hold just one of each.
import ./batches { Trial }
import ./boxes { Box }

// The positions are in order, and each trial is at one of them or tied with an earlier one that is.
pub spec fn are_firsts(positions: [Size], trials: [Trial]) -> Bool {
  (every position in positions { position < trials.size })
    and (every j in 0..positions.size {
      every i in 0..j { positions[i] < positions[j] }
    })
    and every at, trial in trials {
      any position in positions { position <= at and trials[position].box == trial.box }
    }
}

// Returns the position of the first trial with each box.
pub fn firsts(trials: [Trial]) -> List<Size> {
  claim are_firsts(result, trials)

  var seen = Set<Box>(), positions = List<Size>()
  for at, trial in trials {
    invariant are_firsts(positions, trials[..at])
    invariant every box in seen {
      any position in positions { trials[position].box == box }
    }

    if seen.add(trial.box) { positions.push(at) }
  }

  positions
}

// Each of `few` is one of `trials`, and every trial before it is tied with an earlier one of `few`.
pub spec fn stand_for(few: [Trial], trials: [Trial]) -> Bool {
  (every trial in trials {
    any each in few { each.box == trial.box }
  })
    and every place, each in few {
      any at, trial in trials {
        trial == each and every earlier in 0..at {
          any before in 0..place { few[before].box == trials[earlier].box }
        }
      }
    }
}

// Keeps the first trial with each box.
pub fn without_ties(trials: [Trial]) -> List<Trial> {
  claim stand_for(result, trials)

  firsts(trials).map(at => trials[at])
}

// Counts how often each box comes.
pub fn counts(boxes: [Box]) -> Map<Box, Int> {
  claim every box: Box { result.has(box) == boxes.has(box) }
  claim every box: Box { (result.get(box) else 0) == boxes.count_of(box) }

  var counts = Map<Box, Int>()
  for box in boxes { counts.increment(box) }
  counts
}
