import ./grid { Point, count_cells, trials_of }

// Measures every trial in every round, beaten or not.
fn plain_shortlist(trials: [Trial], count: Int) -> List<Pick> {
  var picks = List<Pick>()
  for _ in 0..count {
    chosen = picks.map(pick => pick.trial)
    var best: Trial? = none, most = 0
    for trial in trials {
      adds = count_cells(chosen + [trial]) - count_cells(chosen)
      if adds > most { (best, most) = (trial, adds) }
    }

    trial = best else break
    covered = Integer.from_int(count_cells(chosen + [trial]))
    picks.push(Pick { trial, adds: Integer.from_int(most), covered })
  }

  picks
}

test "the shortlist matches a plain greedy choice" (points: List<Point>, count: u8) {
  trials = trials_of(points)
  picks = choose(trials, count)
  expect picks == plain_shortlist(trials, count)
  expect not picks.any(pick => grid.is_beaten(pick.trial, trials))
}

test "ties go to the earlier row, on a front that's full of them" {
  var points = List<Point>()
  for a in 0..4 {
    for b in 0..4 {
      for c in 0..4 {
        if 0 <= 5 - a - b - c < 4 { points.push(Point { scores: [a, b, c, 5 - a - b - c] }) }
      }
    }
  }

  trials = trials_of(points)
  expect choose(trials, 99) == plain_shortlist(trials, 99)
  expect choose(trials, 99).size == trials.size
}

test "a duplicate or a flat box isn't picked, even if there's room" {
  best = Point { scores: [1, 1, 1, 1] }
  trials = trials_of([Point { scores: [0, 0, 0, grid.worst] }, best, best])
  whole = Integer.from_int(81)
  expect choose(trials, 3) == [Pick { trial: trials[1], adds: whole, covered: whole }]
}
