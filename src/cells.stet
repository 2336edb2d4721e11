// What the claims mean by volume: the number of unit cells that lie in at least one box.
// Nothing here is ever run.
part proofs/cells

import ./boxes { Axes, Axis, Box }

const longest_side = u64.max_value()

// Visits every cell of the space once, an axis at a time. When no axes are left, `boxes` are those
// that hold the cell, and it counts as 1 however many they are.
pub spec fn count(boxes: [Box], axes: Axes) -> Int {
  decreases (axes, 0)
  claim result >= 0

  if axes == 0 { min(boxes.size, 1) } else { count_layers(boxes, axes - 1, longest_side) }
}

// Counts the cells in layers 1 to `top` along the axis `up`.
spec fn count_layers(boxes: [Box], up: Axis, top: Int) -> Int {
  decreases (up, top)
  claim result >= 0

  if top <= 0 { return 0 }
  count_layers(boxes, up, top - 1) + count(reaching(boxes, up, top), up)
}

spec fn reaching(boxes: [Box], up: Axis, layer: Int) -> [Box] {
  boxes.filter(box => box.sides[up] >= layer)
}

// The cells that `box` holds and none of the others do.
pub spec fn gain(box: Box, others: [Box], axes: Axes) -> Int {
  count(others + [box], axes) - count(others, axes)
}

pub spec fn are_within(inner: [Box], outer: [Box], axes: Axes) -> Bool {
  every small in inner {
    any large in outer { large.contains(small, axes) }
  }
}
