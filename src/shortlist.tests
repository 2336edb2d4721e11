import ./grid { Point, batch_of, count_cells, trials_of }

// Measures every trial in every round, beaten or not.
fn plain_shortlist(trials: [Trial], count: Int, in_use: [Trial] = []) -> List<Pick> {
  var picks = List<Pick>()
  for _ in 0..count {
    chosen = in_use + picks.map(pick => pick.trial)
    var best: Trial? = none, most = 0
    for trial in trials {
      adds = count_cells(chosen + [trial]) - count_cells(chosen)
      if adds > most { (best, most) = (trial, adds) }
    }

    trial = best else break
    covered = Integer.from_int(count_cells(chosen + [trial]))
    picks.push(Pick { trial, adds: Integer.from_int(most), covered })
  }

  picks
}

fn picks_from(trials: [Trial], count: Int, in_use: [Trial] = []) -> List<Pick> {
  summarize([batch_of(trials)], in_use, count, 100).picks
}

test "the shortlist matches a plain greedy choice" (points: List<Point>, count: u8) {
  trials = trials_of(points)
  picks = picks_from(trials, count)
  expect picks == plain_shortlist(trials, count)
  expect not picks.any(pick => grid.is_beaten(pick.trial, trials))
}

test "the picks add to the designs in use" (points: List<Point>, have: List<Point>, count: u8) {
  trials = trials_of(points)
  in_use = trials_of(have)
  picks = picks_from(trials, count, in_use)
  expect picks == plain_shortlist(trials, count, in_use)
  expect not picks.any(pick => grid.is_beaten(pick.trial, in_use + trials))
}

test "a target only decides where the list ends" (
  points: List<Point>,
  have: List<Point>,
  count: u8,
  percent: Percent,
) {
  trials = trials_of(points)
  in_use = trials_of(have.first_items(each(0, 2)))
  all = picks_from(trials, count, in_use)
  needed = (percent * count_cells(in_use + trials)).ceil_div(100)
  covers = [count_cells(in_use)] + all.map(pick => pick.covered.to_int() else never)
  enough = covers.find_where(covered => covered > 0 and covered >= needed)

  summary = summarize([batch_of(trials)], in_use, count, percent)
  expect summary.picks == all[..enough else all.size]
  expect summary.is_reached == (enough is not none)
}

// The results that nothing beats, and that add to the designs in use.
fn worth_picking(trials: [Trial], in_use: [Trial]) -> List<Trial> {
  trials.filter(trial => {
    not grid.is_beaten(trial, trials) and count_cells(in_use + [trial]) > count_cells(in_use)
  })
}

test "the picks after a given first one are chosen on top of it" (
  points: List<Point>,
  have: List<Point>,
  more: u8,
) {
  trials = trials_of(points)
  in_use = trials_of(have.first_items(each(0, 2)))
  for first in worth_picking(trials, in_use) {
    summary = summarize([batch_of(trials)], in_use, Int(more) + 1, 100, first)
    expect summary.picks
      == plain_shortlist([first], 1, in_use) + plain_shortlist(trials, more, in_use + [first])
    expect summary.total == Integer.from_int(count_cells(in_use + trials))
  }
}

test "starting with the best result changes nothing" (
  points: List<Point>,
  have: List<Point>,
  count: u8,
  percent: Percent,
) {
  offered = [batch_of(trials_of(points))]
  in_use = trials_of(have.first_items(each(0, 2)))
  free = summarize(offered, in_use, count, percent)
  expect summarize(offered, in_use, count, percent, free.picks.first()?.trial) == free
}

test "ties go to the earlier row, on a front that's full of them" {
  var points = List<Point>()
  for a in 0..4 {
    for b in 0..4 {
      for c in 0..4 {
        if 0 <= 5 - a - b - c < 4 { points.push(Point { scores: [a, b, c, 5 - a - b - c] }) }
      }
    }
  }

  trials = trials_of(points)
  expect picks_from(trials, 99) == plain_shortlist(trials, 99)
  expect picks_from(trials, 99).size == trials.size
}

test "a duplicate or a flat box isn't picked, even if there's room" {
  best = Point { scores: [1, 1, 1, 1] }
  trials = trials_of([Point { scores: [0, 0, 0, grid.worst] }, best, best])
  whole = Integer.from_int(81)
  expect picks_from(trials, 3) == [Pick { trial: trials[1], adds: whole, covered: whole }]
}
