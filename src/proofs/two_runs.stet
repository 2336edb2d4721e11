// Why two shortlists of the same scores make the same picks.
part of shortlist

// The lists differ at most in their names.
spec fn are_alike(a: [Trial], b: [Trial]) -> Bool {
  a.size == b.size
    and every at, trial in a { trial.scores == b[at].scores and trial.box == b[at].box }
}

spec fn is_alike(a: Pick, b: Pick) -> Bool {
  a.trial.scores == b.trial.scores
    and a.adds.value() == b.adds.value()
    and a.covered.value() == b.covered.value()
}

spec fn start_alike(a: [Pick], b: [Pick]) -> Bool {
  every at in 0..min(a.size, b.size) { is_alike(a[at], b[at]) }
}

// Only one position has the best gain and wins the ties, so each pick follows from those before it.
proof fn same_choices(
  a: [Pick],
  b: [Pick],
  from_a: [Trial],
  from_b: [Trial],
  in_use: [Trial],
  first_a: Trial?,
  first_b: Trial?,
  size: Int,
) {
  require are_alike(from_a, from_b), 0 <= size <= min(a.size, b.size)
  require is_greedy(a, from_a, in_use, first_a), is_greedy(b, from_b, in_use, first_b)
  require first_a?.scores == first_b?.scores, first_a?.box == first_b?.box
  decreases size
  claim boxes_built(in_use, a[..size]) == boxes_built(in_use, b[..size])
  claim every at in 0..size { is_alike(a[at], b[at]) }
  claim if from_a == from_b and first_a == first_b {
    every at in 0..size { a[at].trial == b[at].trial }
  }

  if size > 0 {
    last = size - 1
    same_choices(a, b, from_a, from_b, in_use, first_a, first_b, last)
    if last > 0 or first_a is none {
      same_choice(a[last], b[last], from_a, from_b, boxes_built(in_use, a[..last]))
    }
  }
}

proof fn same_choice(a: Pick, b: Pick, from_a: [Trial], from_b: [Trial], chosen: [Box]) {
  require are_alike(from_a, from_b)
  require is_best(a, chosen, from_a), wins_ties(a.trial, chosen, from_a)
  require is_best(b, chosen, from_b), wins_ties(b.trial, chosen, from_b)
  claim any at in 0..from_a.size { from_a[at] == a.trial and from_b[at] == b.trial }
}

proof fn same_replacements(
  a: [Beaten],
  b: [Beaten],
  by_a: [Trial],
  by_b: [Trial],
  in_use: [Trial],
) {
  require by_a == by_b
  require a.map(each => each.trial) == in_use.filter(trial => is_beaten(trial, by_a))
  require b.map(each => each.trial) == in_use.filter(trial => is_beaten(trial, by_b))
  require every each in a { has_first_winner(each, by_a) }
  require every each in b { has_first_winner(each, by_b) }
  claim a == b
}

proof fn fronts_are_alike(a: [Trial], b: [Trial], size: Int) {
  require are_alike(a, b), 0 <= size <= a.size
  decreases size
  claim are_alike(
    a[..size].filter(trial => not is_beaten(trial, a)),
    b[..size].filter(trial => not is_beaten(trial, b)),
  )

  if size > 0 {
    last = size - 1
    fronts_are_alike(a, b, last)
  }
}

proof fn parts_have_the_rows(measures: Measures, rows: [List<List<Int>>], parts: [Batch]) {
  require rows.size == parts.size
  require every at, part in parts { is_batch_of(part, rows[at], measures) }
  decreases parts.size
  claim trials_in(parts).map(trial => trial.scores)
    == rows.flat_map(each => each).filter(row => is_acceptable(measures, row))
  claim every trial in trials_in(parts) { is_scored(trial, measures) }

  if parts.size > 0 {
    last = parts.size - 1
    parts_have_the_rows(measures, rows[..last], parts[..last])
  }
}

proof fn parts_are_alike(
  measures: Measures,
  rows: [List<List<Int>>],
  whole: Batch,
  parts: [Batch],
  before: [Batch],
  after: [Batch],
) {
  require rows.size == parts.size
  require every at, part in parts { is_batch_of(part, rows[at], measures) }
  require is_batch_of(whole, rows.flat_map(each => each), measures)
  claim are_alike(trials_in(before + [whole] + after), trials_in(before + parts + after))

  parts_have_the_rows(measures, rows, parts)
}
