// Chooses a few results that stand for all those of one or more batches.
part proofs/shortlist

import big { Integer }
import ./batches { Batch, Trial, is_batch_of, is_scored, pooled, trials_in }
import ./boxes { Box, max_axes }
import ./cells
import ./front { cells_of, front_of, is_beaten, is_matched }
import ./measures { Measures, scores_beat }
import ./volume

// `covered` is the volume of this pick together with those before it.
pub data Pick { trial: Trial, adds: Integer, covered: Integer }

// `covered` is the volume of all the picks, and `total` is that of every result.
pub data Summary { picks: List<Pick>, covered: Integer, total: Integer }

// `bound` is what the trial added when it was last measured. Later picks can only lower that.
data Candidate { trial: Trial, bound: Integer }

spec fn picked(picks: [Pick]) -> [Box] { picks.map(pick => pick.trial.box) }

spec fn cells_in(picks: [Pick]) -> Int { cells.count(picked(picks), max_axes) }

spec fn gain(trial: Trial, chosen: [Box]) -> Int { cells.gain(trial.box, chosen, max_axes) }

// The pick adds what it says, which is something, and no trial would add more.
spec fn is_best(pick: Pick, chosen: [Box], trials: [Trial]) -> Bool {
  pick.adds.value() == gain(pick.trial, chosen)
    and pick.adds.value() > 0
    and every trial in trials { gain(trial, chosen) <= pick.adds.value() }
}

// Every trial that's listed before this one would add less.
spec fn wins_ties(trial: Trial, chosen: [Box], trials: [Trial]) -> Bool {
  any at, each in trials {
    each == trial and every earlier in 0..at { gain(trials[earlier], chosen) < gain(trial, chosen) }
  }
}

// Works out the figures that the shortlist command prints.
pub fn summarize(batches: [Batch], count: Int) -> Summary {
  require count >= 0
  claim result.picks == choose(pooled(batches), count)
  claim result.covered.value() == cells_in(result.picks)
  claim result.total.value() == cells_of(trials_in(batches))

  // The picks never claim more than the batches have, and leave nothing out while there's room.
  claim result.covered.value() <= result.total.value()
  claim every pick in result.picks { 0 <= pick.covered.value() <= result.total.value() }
  claim result.picks.size == count or result.covered.value() == result.total.value()

  trials = pooled(batches)
  picks = choose(trials, count)
  proof cells.grows(picked(picks), trials.map(trial => trial.box), max_axes)
  prove every at in 0..picks.size { cells_in(picks[..at + 1]) <= cells_in(picks) } by {
    cells.grows(picked(picks[..at + 1]), picked(picks), max_axes)
  }

  prove if picks.size < count { cells_of(trials) <= cells_in(picks) } by {
    cells.nothing_to_gain(trials.map(trial => trial.box), picked(picks), max_axes)
    cells.grows(
      trials.map(trial => trial.box),
      picked(picks) + trials.map(trial => trial.box),
      max_axes,
    )
  }

  Summary { covered: covered_by(picks), total: front.total_volume(trials), picks }
}

// Finds the batch that a pick came from. If several have that very result, the first won the tie.
pub fn source_of(pick: Pick, batches: [Batch]) -> Size {
  proved require trials_in(batches).has(pick.trial)
  claim result < batches.size and batches[result].trials.has(pick.trial)
  claim every earlier in 0..result { not batches[earlier].trials.has(pick.trial) }

  batches.find_where(batch => batch.trials.has(pick.trial)) else never
}

// The other claims compare boxes, and so leave out the rows that have none.
pub proof fn no_row_beats_a_pick(
  measures: Measures,
  rows: [List<Int>],
  batch: Batch,
  batches: [Batch],
  count: Int,
) {
  require is_batch_of(batch, rows, measures), batches.has(batch), count >= 0
  require every trial in trials_in(batches) { is_scored(trial, measures) }
  claim if summarize(batches, count) returns summary {
    every pick in summary.picks {
      every row in rows { not scores_beat(measures, row, pick.trial.scores) }
    }
  }

  prove every trial in trials_in(batches) {
    every row in rows {
      if scores_beat(measures, row, trial.scores) { is_beaten(trial, batch.trials) }
    }
  } by {
    beaten_by_a_row(measures, rows, batch, trial, row)
  }
}

spec fn are_running_totals(picks: [Pick]) -> Bool {
  every at, pick in picks { pick.covered.value() == cells_in(picks[..at + 1]) }
}

fn covered_by(picks: [Pick]) -> Integer {
  proved require are_running_totals(picks)
  claim result.value() == cells_in(picks)

  proof cells.nothing_is_empty(max_axes)
  picks.last()?.covered else Integer.from_int(0)
}

// Picks up to `count` results, each time the one that adds the most to those before it.
pub fn choose(trials: [Trial], count: Int) -> List<Pick> {
  require count >= 0
  claim result.size <= count
  claim every pick in result { trials.has(pick.trial) and not is_beaten(pick.trial, trials) }
  claim every at, pick in result { is_best(pick, picked(result[..at]), trials) }
  claim every at, pick in result {
    wins_ties(pick.trial, picked(result[..at]), front_of(trials))
  }

  claim are_running_totals(result)
  claim result.size == count or every trial in trials { gain(trial, picked(result)) <= 0 }

  kept = front.unbeaten(trials)
  var candidates = kept.map(trial => Candidate { trial, bound: trial.box.volume() })
  var picks = List<Pick>()
  while picks.size < count {
    invariant entrants(candidates) == kept
    invariant are_bounded(candidates, picked(picks))
    invariant are_running_totals(picks)

    chosen = picks.map(each => each.trial.box)
    proof front_gains_most(trials, kept, chosen)
    pick = next_pick(edit candidates, chosen, covered_by(picks)) else break
    proof bounds_last(candidates, chosen, pick.trial.box)
    prove picked(picks + [pick]) == chosen + [pick.trial.box]
    picks.push(pick)
  }

  picks
}

// Returns none if no candidate adds anything. Only the leader is measured again: if it still meets
// its bound, no other can do better.
fn next_pick(edit candidates: List<Candidate>, chosen: [Box], covered: Integer) -> Pick? {
  proved require are_bounded(candidates, chosen)
  claim are_bounded(candidates, chosen)
  claim entrants(candidates) == entrants(old candidates)
  claim if result is some(pick) {
    entrants(old candidates).has(pick.trial)
      and is_best(pick, chosen, entrants(old candidates))
      and wins_ties(pick.trial, chosen, entrants(old candidates))
      and pick.covered.value() == covered.value() + pick.adds.value()
  } else {
    every trial in entrants(old candidates) { gain(trial, chosen) <= 0 }
  }

  loop {
    // Each turn that goes on makes one more bound exact.
    decreases candidates.count(each => each.bound.value() != gain(each.trial, chosen))

    at = try find_leader(candidates)
    edit leader = candidates[at]
    if leader.bound.is_zero() { return none }

    adds = volume.added(leader.trial.box, chosen)
    proof adds.equals_by_value(leader.bound)
    if adds == leader.bound {
      return Pick { trial: leader.trial, adds, covered: covered.add(adds) }
    }

    leader.bound = adds
  }
}

// Finds the highest bound. A tie goes to the first, and so to the earlier row.
fn find_leader(candidates: [Candidate]) -> Size? {
  claim (result is none) == candidates.is_empty()
  claim if result is some(at) {
    at < candidates.size
      and every other in candidates { other.bound.value() <= candidates[at].bound.value() }
  }

  claim if result is some(at) {
    every earlier in 0..at {
      candidates[earlier].bound.value() < candidates[at].bound.value()
    }
  }

  if candidates.is_empty() { return none }
  var leader: Size = 0
  for at, candidate in candidates {
    if candidate.bound.compare(candidates[leader].bound) > 0 { leader = at }
  }

  leader
}
