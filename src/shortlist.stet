// Chooses a few results that stand for the whole batch.
import big { Integer }
import ./batches { Trial }
import ./boxes { Box }
import ./front
import ./volume

pub data Pick { trial: Trial, adds: Integer }

// `bound` is what the trial added when it was last measured. Later picks can only lower that.
data Candidate { trial: Trial, bound: Integer }

// Picks up to `count` results, each time the one that adds the most to those before it.
pub fn choose(trials: [Trial], count: Int) -> List<Pick> {
  var candidates =
    front.unbeaten(trials).map(trial => Candidate { trial, bound: trial.box.volume() })
  var picks = List<Pick>()
  while picks.size < count {
    pick = next_pick(edit candidates, picks.map(each => each.trial.box)) else break
    picks.push(pick)
  }

  picks
}

// Returns none if no candidate adds anything. Only the leader is measured again: if it still meets
// its bound, no other can do better.
fn next_pick(edit candidates: List<Candidate>, chosen: [Box]) -> Pick? {
  loop {
    at = try find_leader(candidates)
    edit leader = candidates[at]
    if leader.bound.is_zero() { return none }

    adds = volume.added(leader.trial.box, chosen)
    if adds == leader.bound { return Pick { trial: leader.trial, adds } }
    leader.bound = adds
  }
}

// Finds the highest bound. A tie goes to the first, and so to the earlier row.
fn find_leader(candidates: [Candidate]) -> Size? {
  if candidates.is_empty() { return none }
  var leader: Size = 0
  for at, candidate in candidates {
    if candidate.bound.compare(candidates[leader].bound) > 0 { leader = at }
  }

  leader
}
