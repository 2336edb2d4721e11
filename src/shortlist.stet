// Chooses a few results that stand for all those of one or more batches.
//
// The algorithm comes first, from `summarize` down. After it are the terms that its claims use, and
// then four theorems about whole shortlists. The parts hold only the steps of their proofs.
part proofs/shortlist, proofs/two_runs

import big { Integer }
import ./batches { Batch, Trial, boxes_of, is_batch_of, is_scored, pooled, trials_in }
import ./boxes { Box, max_axes }
import ./cells
import ./front {
  Beaten, front_of, has_first_winner, is_beaten, is_matched, matching_covers_as_much, spans_front,
  volume_of,
}
import ./measures { Measures, is_acceptable, scores_beat }
import ./ties { are_first_of_each_tie }
import ./volume

// `covered` is the volume of this pick together with those before it and the designs in use.
pub data Pick { trial: Trial, adds: Integer, covered: Integer }

pub data Summary {
  picks: List<Pick>,
  replaced: List<Beaten>,  // the designs in use that a pick beats, whose winners are among `picks`
  already: Integer,        // the volume of the designs in use
  covered: Integer,        // with all the picks too
  total: Integer,          // with every result of the batches
  is_reached: Bool,        // whether `covered` is some volume, and at least the target
}

pub type Percent = Int where 1 <= it <= 100

// The share of the total at which picking stops.
data Target { percent: Percent, total: Integer }

fn Target.is_reached_by(self, covered: Integer) -> Bool {
  claim result == reaches(covered.value(), @percent, @total.value())

  @total.compare(Integer.from_int(0)) > 0
    and covered.mul_int(100).compare(@total.mul_int(@percent)) >= 0
}

// `bound` is what the trial added when it was last measured. Later picks can only lower that.
data Candidate { trial: Trial, bound: Integer }

// Works out the figures that the shortlist command prints. Nothing adds any volume once all of it
// is covered, so a target of 100% is the same as none. If there's a `first`, it's picked before any
// other, whatever they would add.
pub fn summarize(
  batches: [Batch],
  in_use: [Trial],
  count: Int,
  percent: Percent,
  first: Trial? = none,
) -> Summary {
  require count >= 0
  proved require if first is some(trial) { is_worth_picking(trial, trials_in(batches), in_use) }
  spec trials = trials_in(batches)
  claim result.already.value() == volume_of(in_use)
  claim result.covered.value() == volume_built(in_use, result.picks)
  claim result.total.value() == volume_of(in_use + trials)

  claim is_greedy(result.picks, front_of(trials), in_use, first)
  claim every at, pick in result.picks {
    (at == 0 and first is not none)
      or is_best(pick, boxes_built(in_use, result.picks[..at]), trials)
  }

  // Nobody is told to build a beaten design, or one that's no better than what they already have.
  claim every pick in result.picks {
    trials.has(pick.trial)
      and not is_beaten(pick.trial, trials)
      and not is_matched(pick.trial, in_use)
      and pick.adds.value() > 0
  }

  // The picks never claim more than the files have.
  claim result.covered.value() <= result.total.value()
  claim every pick in result.picks { 0 < pick.covered.value() <= result.total.value() }

  // Nobody is told that they've met their target while nothing is covered.
  claim if result.is_reached { result.covered.value() > 0 }

  // Picking stops at the count or the target, whichever comes first, unless nothing has any volume.
  claim result.is_reached == reaches(result.covered.value(), percent, result.total.value())
  claim result.picks.size <= count
  claim if result.total.value() == 0 { result.picks.is_empty() }
  claim result.picks.size == count or result.is_reached or result.total.value() == 0
  claim are_needed(result.picks, in_use, percent, result.total.value())

  spec winners = result.picks.map(pick => pick.trial)
  claim result.replaced.map(each => each.trial) == in_use.filter(trial => is_beaten(trial, winners))
  claim every each in result.replaced { has_first_winner(each, winners) }

  contenders = contenders_in(batches)
  best_in_use = front.unbeaten_without_ties(in_use)
  already = volume.union(boxes_of(best_in_use))
  target = Target { percent, total: volume.union(boxes_of(best_in_use + contenders)) }
  picks = choose(contenders, best_in_use, already, count, target, first)
  covered = covered_by(picks, already)

  proof only_the_best_in_use_matter(picks, contenders, best_in_use, in_use, first)
  proof later_ties_never_win(picks, contenders, front_of(trials), in_use, first)
  proof best_of_the_front_is_best(picks, front_of(trials), trials, in_use, first)
  proof picks_are_new(picks, front_of(trials), in_use, first)
  proof fronts_cover_as_much(best_in_use, in_use, contenders, trials)
  proof picks_cover_no_more(picks, contenders, best_in_use)

  Summary {
    replaced: front.beaten_by(picks.map(pick => pick.trial), in_use),
    is_reached: target.is_reached_by(covered),
    total: target.total,
    covered,
    already,
    picks,
  }
}

// A result that's beaten, or tied with an earlier one, is never the best one to pick.
fn contenders_in(batches: [Batch]) -> List<Trial> {
  spec trials = trials_in(batches)
  claim are_first_of_each_tie(result, front_of(trials))
  claim spans_front(result, trials) and spans_front(front_of(trials), trials)

  // Pooling copies every result, which a single batch can do without.
  if batches is [only] { return front.unbeaten_without_ties(only.trials) }
  front.unbeaten_without_ties(pooled(batches))
}

// Picks up to `count` results, until the target is reached. After any `first`, each is the one that
// adds the most to the picks before it and the designs in use, whose volume is `already`.
fn choose(
  trials: [Trial],
  in_use: [Trial],
  already: Integer,
  count: Int,
  target: Target,
  first: Trial?,
) -> List<Pick> {
  require count >= 0
  proved require already.value() == volume_of(in_use)
  claim result.size <= count
  claim is_greedy(result, trials, in_use, first)
  claim are_needed(result, in_use, target.percent, target.total.value())
  claim result.size == count
    or reaches(volume_built(in_use, result), target.percent, target.total.value())
    or is_exhausted(trials, boxes_built(in_use, result))

  var candidates = trials.map(trial => Candidate { trial, bound: trial.box.volume() })
  var picks = List<Pick>(), chosen = boxes_of(in_use)
  while picks.size < count and not target.is_reached_by(covered_by(picks, already)) {
    invariant entrants(candidates) == trials
    invariant chosen == boxes_built(in_use, picks) and are_bounded(candidates, chosen)
    invariant is_greedy(picks, trials, in_use, first)

    pick = if picks.is_empty() and first is some(trial) {
      adds = volume.added(trial.box, chosen)
      Pick { trial, adds, covered: already.add(adds) }
    } else {
      next_pick(edit candidates, chosen, covered_by(picks, already)) else break
    }

    proof bounds_last(candidates, chosen, pick.trial.box)
    chosen.push(pick.trial.box)
    picks.push(pick)
  }

  picks
}

fn covered_by(picks: [Pick], already: Integer) -> Integer { picks.last()?.covered else already }

// Returns none if no candidate adds anything. Only the leader is measured again: if it still meets
// its bound, no other can do better.
fn next_pick(edit candidates: List<Candidate>, chosen: [Box], covered: Integer) -> Pick? {
  proved require are_bounded(candidates, chosen)
  claim are_bounded(candidates, chosen)
  claim entrants(candidates) == entrants(old candidates)
  claim if result is some(pick) {
    entrants(old candidates).has(pick.trial)
      and is_best(pick, chosen, entrants(old candidates))
      and wins_ties(pick.trial, chosen, entrants(old candidates))
      and pick.covered.value() == covered.value() + pick.adds.value()
  } else {
    every trial in entrants(old candidates) { gain(trial, chosen) <= 0 }
  }

  loop {
    // Each turn that goes on makes one more bound exact.
    decreases candidates.count(each => each.bound.value() != gain(each.trial, chosen))

    at = try find_leader(candidates)
    edit leader = candidates[at]
    if leader.bound.is_zero() { return none }

    adds = volume.added(leader.trial.box, chosen)
    proof adds.equals_by_value(leader.bound)
    if adds == leader.bound {
      return Pick { trial: leader.trial, adds, covered: covered.add(adds) }
    }

    leader.bound = adds
  }
}

// Finds the highest bound. A tie goes to the first, and so to the earlier row.
fn find_leader(candidates: [Candidate]) -> Size? {
  claim (result is none) == candidates.is_empty()
  claim if result is some(at) {
    at < candidates.size
      and every other in candidates { other.bound.value() <= candidates[at].bound.value() }
  }

  claim if result is some(at) {
    every earlier in 0..at {
      candidates[earlier].bound.value() < candidates[at].bound.value()
    }
  }

  if candidates.is_empty() { return none }
  var leader: Size = 0
  for at, candidate in candidates {
    if candidate.bound.compare(candidates[leader].bound) > 0 { leader = at }
  }

  leader
}

// Finds the batch that a pick came from. If several have that very result, the first won the tie.
pub fn source_of(pick: Pick, batches: [Batch]) -> Size {
  proved require trials_in(batches).has(pick.trial)
  claim result < batches.size and batches[result].trials.has(pick.trial)
  claim every earlier in 0..result { not batches[earlier].trials.has(pick.trial) }

  batches.find_where(batch => batch.trials.has(pick.trial)) else never
}

// ---- The terms that the claims use ----

// With no volume at all, there's nothing to reach.
spec fn reaches(covered: Int, percent: Int, total: Int) -> Bool {
  total > 0 and 100 * covered >= percent * total
}

// What a team would have, once it had built these picks beside the designs in use.
spec fn boxes_built(in_use: [Trial], picks: [Pick]) -> [Box] {
  in_use.map(trial => trial.box) + picks.map(pick => pick.trial.box)
}

spec fn volume_built(in_use: [Trial], picks: [Pick]) -> Int {
  cells.count(boxes_built(in_use, picks), max_axes)
}

spec fn gain(trial: Trial, chosen: [Box]) -> Int { cells.gain(trial.box, chosen, max_axes) }

// The pick adds what it says, which is something, and no trial would add more.
spec fn is_best(pick: Pick, chosen: [Box], trials: [Trial]) -> Bool {
  pick.adds.value() == gain(pick.trial, chosen)
    and pick.adds.value() > 0
    and every trial in trials { gain(trial, chosen) <= pick.adds.value() }
}

spec fn is_exhausted(trials: [Trial], chosen: [Box]) -> Bool {
  every trial in trials { gain(trial, chosen) <= 0 }
}

// Every trial that's listed before this one would add less.
spec fn wins_ties(trial: Trial, chosen: [Box], trials: [Trial]) -> Bool {
  any at, each in trials {
    each == trial and every earlier in 0..at { gain(trials[earlier], chosen) < gain(trial, chosen) }
  }
}

// It's one of `trials`, none of them beats it, and it adds something to the designs in use.
pub spec fn is_worth_picking(trial: Trial, trials: [Trial], in_use: [Trial]) -> Bool {
  trials.has(trial) and not is_beaten(trial, trials) and gain(trial, boxes_built(in_use, [])) > 0
}

// The pick is the `given` trial, and adds what it says. If none is given, it's the best there is.
spec fn is_next(pick: Pick, chosen: [Box], trials: [Trial], given: Trial?) -> Bool {
  if given is some(trial) {
    pick.trial == trial and pick.adds.value() == gain(trial, chosen)
  } else {
    is_best(pick, chosen, trials) and wins_ties(pick.trial, chosen, trials)
  }
}

// After any `first`, each pick is the best of `trials` to follow those before it. Every pick says
// what they cover together.
spec fn is_greedy(picks: [Pick], trials: [Trial], in_use: [Trial], first: Trial?) -> Bool {
  every at, pick in picks {
    is_next(pick, boxes_built(in_use, picks[..at]), trials, if at == 0 { first } else { none })
      and pick.covered.value() == volume_built(in_use, picks[..at + 1])
  }
}

// No pick is made once the target is reached.
spec fn are_needed(picks: [Pick], in_use: [Trial], percent: Int, total: Int) -> Bool {
  every at in 0..picks.size {
    not reaches(volume_built(in_use, picks[..at]), percent, total)
  }
}

// The picks are among the batches' results, and the other figures fit the picks.
pub spec fn is_drawn_from(summary: Summary, batches: [Batch]) -> Bool {
  (every pick in summary.picks {
    trials_in(batches).has(pick.trial) and 0 <= pick.covered.value() <= summary.total.value()
  }) and every each in summary.replaced { each.winner < summary.picks.size }
}

// ---- Theorems about whole shortlists ----

// The other claims compare boxes, and so leave out the rows that have none.
pub proof fn no_row_beats_a_pick(
  measures: Measures,
  rows: [List<Int>],
  batch: Batch,
  batches: [Batch],
  in_use: [Trial],
  count: Int,
  percent: Percent,
  first: Trial?,
) {
  require is_batch_of(batch, rows, measures), count >= 0
  require if first is some(trial) { is_worth_picking(trial, trials_in(batches), in_use) }
  require batches.has(batch) or batch.trials == in_use
  require every trial in trials_in(batches) { is_scored(trial, measures) }
  claim if summarize(batches, in_use, count, percent, first) returns summary {
    every pick in summary.picks {
      every row in rows { not scores_beat(measures, row, pick.trial.scores) }
    }
  }

  prove every trial in trials_in(batches) {
    every row in rows {
      if scores_beat(measures, row, trial.scores) { is_beaten(trial, batch.trials) }
    }
  } by {
    beaten_by_a_row(measures, rows, batch, trial, row)
  }
}

// The batch of `whole` has the rows of `parts`, in order. Names may differ, since they're per file,
// so each shortlist has its own copy of any first pick.
pub proof fn splitting_changes_nothing(
  measures: Measures,
  rows: [List<List<Int>>],
  whole: Batch,
  parts: [Batch],
  before: [Batch],
  after: [Batch],
  in_use: [Trial],
  count: Int,
  percent: Percent,
  first: Trial?,
  split_first: Trial?,
) {
  require rows.size == parts.size, count >= 0
  require before.size + max(parts.size, 1) + after.size <= Size.max_items()  // as any list is
  require every at, part in parts { is_batch_of(part, rows[at], measures) }
  require is_batch_of(whole, rows.flat_map(each => each), measures)
  require first?.scores == split_first?.scores, first?.box == split_first?.box
  require if first is some(trial) {
    is_worth_picking(trial, trials_in(before + [whole] + after), in_use)
  }

  require if split_first is some(trial) {
    is_worth_picking(trial, trials_in(before + parts + after), in_use)
  }

  claim if summarize(before + [whole] + after, in_use, count, percent, first) returns one
      and summarize(before + parts + after, in_use, count, percent, split_first) returns split {
    one.picks.size == split.picks.size
      and start_alike(one.picks, split.picks)
      and one.already.value() == split.already.value()
      and one.covered.value() == split.covered.value()
      and one.total.value() == split.total.value()
  }

  spec a = trials_in(before + [whole] + after)
  spec b = trials_in(before + parts + after)
  parts_are_alike(measures, rows, whole, parts, before, after)
  fronts_are_alike(a, b, a.size)
  prove (in_use + a).map(trial => trial.box) == (in_use + b).map(trial => trial.box)
  if summarize(before + [whole] + after, in_use, count, percent, first) returns one
      and summarize(before + parts + after, in_use, count, percent, split_first) returns split {
    same_choices(
      one.picks,
      split.picks,
      front_of(a),
      front_of(b),
      in_use,
      first,
      split_first,
      min(one.picks.size, split.picks.size),
    )
  }
}

// With a target, the list is the start of the one without it, and the total is the same.
pub proof fn a_target_only_ends_the_list(
  batches: [Batch],
  in_use: [Trial],
  count: Int,
  percent: Percent,
  first: Trial?,
) {
  require count >= 0
  require if first is some(trial) { is_worth_picking(trial, trials_in(batches), in_use) }
  claim if summarize(batches, in_use, count, percent, first) returns short
      and summarize(batches, in_use, count, 100, first) returns full {
    short.picks.size <= full.picks.size
      and start_alike(short.picks, full.picks)
      and (every at, pick in short.picks { pick.trial == full.picks[at].trial })
      and short.total.value() == full.total.value()
  }

  if summarize(batches, in_use, count, percent, first) returns short
      and summarize(batches, in_use, count, 100, first) returns full {
    spec unbeaten = front_of(trials_in(batches))
    same_choices(
      short.picks,
      full.picks,
      unbeaten,
      unbeaten,
      in_use,
      first,
      first,
      min(short.picks.size, full.picks.size),
    )
  }
}

// The result that would be picked first anyway may be named, and that gives the same summary.
pub proof fn naming_the_best_changes_nothing(
  batches: [Batch],
  in_use: [Trial],
  count: Int,
  percent: Percent,
  free: Summary,
) {
  require count >= 0, free == summarize(batches, in_use, count, percent)
  require free.picks.size > 0

  spec best = free.picks[0].trial
  claim is_worth_picking(best, trials_in(batches), in_use)
  claim if summarize(batches, in_use, count, percent, best) returns named {
    named.picks.size == free.picks.size
      and start_alike(named.picks, free.picks)
      and (every at, pick in named.picks { pick.trial == free.picks[at].trial })
      and named.replaced == free.replaced
      and named.already.value() == free.already.value()
      and named.covered.value() == free.covered.value()
      and named.total.value() == free.total.value()
      and named.is_reached == free.is_reached
  }

  spec unbeaten = front_of(trials_in(batches))
  prove is_worth_picking(best, trials_in(batches), in_use)
  prove is_greedy(free.picks, unbeaten, in_use, best)
  if summarize(batches, in_use, count, percent, best) returns named {
    spec size = min(named.picks.size, free.picks.size)
    same_choices(named.picks, free.picks, unbeaten, unbeaten, in_use, best, best, size)
    prove named.picks.size == free.picks.size
    spec winners = free.picks.map(pick => pick.trial)
    same_replacements(
      named.replaced,
      free.replaced,
      named.picks.map(pick => pick.trial),
      winners,
      in_use,
    )
  }
}
