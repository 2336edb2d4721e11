import ./grid { Point, count_cells, trials_of }

test "exactly the beaten results are discarded" (points: List<Point>) {
  trials = trials_of(points)
  expect unbeaten(trials) == trials.filter(trial => not grid.is_beaten(trial, trials))
  expect total_volume(trials).to_int() == count_cells(trials)
}

test "a unique contribution is what the kept results lose without it" (points: List<Point>) {
  kept = unbeaten(trials_of(points))
  losses = kept.map(trial => count_cells(kept) - count_cells(kept.filter(other => other != trial)))
  expect unique_volumes(kept) == losses.map(loss => Integer.from_int(loss))
}

test "a tie on some measures doesn't save a result, but a tie on all of them does" {
  best = Point { scores: [1, 1, 1, 1] }
  kept = unbeaten(trials_of([Point { scores: [1, 1, 1, 2] }, best, best]))
  expect kept.map(trial => trial.name.shown()) == ["t1", "t2"]
  expect unique_volumes(kept).all(unique => unique.is_zero())
}
