// The exact volume of a union of boxes, by the WFG algorithm (While, Bradstreet and Barone, 2012).
import big { Integer }
import ./boxes { Axes, Box, max_axes }

// Returns the volume that at least one of the boxes covers.
pub fn union(boxes: [Box], axes: Axes = max_axes) -> Integer {
  if axes == 0 {
    return Integer.from_int(if boxes.is_empty() { 0 } else { 1 })
  }

  // Taken from the tallest down, each box adds a prism: the part of its base that the earlier bases
  // leave bare, for the whole of its height.
  up = axes - 1
  var tallest_first = outermost(boxes, axes)
  tallest_first.sort_with((a, b) => a.sides[up] > b.sides[up])

  var total = Integer.from_int(0)
  for at, box in tallest_first {
    base = added(box, tallest_first[..at], up)
    total = total.add(base.mul(Integer.from_i128(box.sides[up])))
  }

  total
}

// Returns the volume that `box` covers and none of the others do.
pub fn added(box: Box, others: [Box], axes: Axes = max_axes) -> Integer {
  overlaps = others.map(other => other.overlap(box))
  box.volume(axes).sub(union(overlaps, axes))
}

// Drops each box that's inside another. Few overlaps survive this, which is what makes WFG fast.
fn outermost(boxes: [Box], axes: Axes) -> List<Box> {
  var kept = List<Box>()
  for box in boxes {
    if kept.any(other => other.contains(box, axes)) { continue }
    kept.retain(other => not box.contains(other, axes))
    kept.push(box)
  }

  kept
}
