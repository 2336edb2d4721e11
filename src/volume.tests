import ./batches { boxes_of }
import ./grid { Point, box, count_cells, trials_of }

test "overlap is counted once" {
  expect union([]).to_int() == 0
  expect union([box(4, 2), box(2, 4)]).to_int() == 12
  expect union([box(4, 2), box(4, 2), box(1, 1), box(0, 9)]).to_int() == 8
  expect added(box(3, 3), [box(4, 2), box(2, 4)]).to_int() == 1
}

test "the largest boxes are measured exactly" {
  most = u64.max_value()
  whole = Integer.from_i128(most).pow(4)
  expect union([box(most, most, most, most)]) == whole

  // Between them, these miss only the cell in the far corner.
  short = most - 1
  expect union([
    box(short, most, most, most),
    box(most, short, most, most),
    box(most, most, short, most),
    box(most, most, most, short),
  ]) == whole.sub_int(1)
}

test "volumes match a count of cells" (points: List<Point>) {
  trials = trials_of(points)
  all = boxes_of(trials)
  expect union(all).to_int() == count_cells(trials)
  if all.first() is some(first) {
    expect added(first, all[1..]).to_int() == count_cells(trials) - count_cells(trials[1..])
  }
}

test "what boxes add together matches a count of cells" (a: List<Point>, b: List<Point>) {
  expect added_together(boxes_of(trials_of(a)), boxes_of(trials_of(b))).to_int()
    == count_cells(trials_of(a + b)) - count_cells(trials_of(b))
}
