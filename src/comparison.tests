import ./grid { Point, count_cells, is_no_worse, trials_of }

test "a batch's standing matches a count of cells" (
  a: List<Point>,
  b: List<Point>,
  c: List<Point>,
) {
  ours = trials_of(a)
  rivals = trials_of(b + c)
  at = each(0..3)
  var all = [b, c].map(points => trials_of(points))
  all.insert(at, ours)

  var offers = List<Offer>()
  for trial in ours {
    if grid.is_beaten(trial, ours) or rivals.any(rival => is_no_worse(rival, trial)) { continue }
    adds = count_cells(rivals + [trial]) - count_cells(rivals)
    offers.push(Offer { trial, adds: Integer.from_int(adds) })
  }

  expect standing(ours, rivals_of(all, at)) == Standing {
    volume: Integer.from_int(count_cells(ours)),
    alone: Integer.from_int(count_cells(ours + rivals) - count_cells(rivals)),
    offers,
  }
}

test "a batch offers nothing over a copy of itself" (points: List<Point>) {
  ours = trials_of(points)
  found = standing(ours, rivals_of([ours, ours], each(0, 1)))
  expect found.alone.is_zero() and found.offers.is_empty()
}
