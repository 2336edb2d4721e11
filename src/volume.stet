// The exact volume of a union of boxes, by a form of the WFG algorithm (While, Bradstreet and
// Barone, 2012), which takes away one axis at each level of recursion.
import big { Integer }
import parallel
import ./boxes { Axes, Axis, Box, max_axes }
import ./cells { are_within }

// Returns the volume that at least one of the boxes covers.
pub fn union(boxes: [Box], axes: Axes = max_axes) -> Integer {
  decreases (axes, 0)
  claim result.value() == cells.count(boxes, axes)

  proof cells.nothing_is_empty(axes)
  if boxes.is_empty() { return Integer.from_int(0) }
  if axes == 0 { return Integer.from_int(1) }

  up = axes - 1
  var tallest_first = copy boxes
  sort_tallest_first(edit tallest_first, up)
  proof cells.same_cover(boxes, tallest_first, axes)

  // Taken from the tallest down, each box adds a prism: the part of its base that the earlier bases
  // leave bare, for the whole of its height.
  var total = Integer.from_int(0), bases = List<Box>()
  for at, box in tallest_first {
    invariant total.value() == cells.count(tallest_first[..at], axes)

    // Seen from above, the bases cover just what the earlier boxes do.
    invariant are_within(bases, tallest_first[..at], up)
      and are_within(tallest_first[..at], bases, up)

    spec earlier = tallest_first[..at]
    proof cells.sweep_step(box, earlier, bases, up)
    if bases.any(base => base.contains(box, up)) { continue }
    total = total.add(added(box, bases, up).mul(Integer.from_i128(box.sides[up])))
    spec all_bases = bases + [box]
    add_base(edit bases, box, up)
    proof cells.nested(earlier + [box], all_bases, bases, up)
  }

  total
}

// Returns the volume that `box` covers and none of the others do.
pub fn added(box: Box, others: [Box], axes: Axes = max_axes) -> Integer {
  decreases (axes, 1)
  claim result.value() == cells.gain(box, others, axes)
  claim result.value() >= 0

  proof cells.grows(others, others + [box], axes)
  proof cells.inclusion_exclusion(box, others, axes)
  overlaps = others.map(other => other.overlap(box))
  box.volume(axes).sub(union(overlaps, axes))
}

// Returns the volume that at least one of `boxes` covers, and none of the others do. It measures
// each of `boxes` in turn, and never the whole union of the others.
pub fn added_together(boxes: [Box], others: [Box]) -> Integer {
  claim result.value() == cells.count(others + boxes, max_axes) - cells.count(others, max_axes)

  gains = parallel.filled_by(boxes.size, at => added(boxes[at], others + boxes[..at]))
  var total = Integer.from_int(0)
  for at, gain in gains {
    invariant total.value()
      == cells.count(others + boxes[..at], max_axes) - cells.count(others, max_axes)

    total = total.add(gain)
  }

  total
}

// For speed, this drops the bases that the new one hides, and keeps the rest in the order that the
// next level will sort them into.
fn add_base(edit bases: List<Box>, box: Box, axes: Axes) {
  claim are_within(bases, old bases + [box], axes)
  claim are_within(old bases + [box], bases, axes)

  bases.retain(base => not box.contains(base, axes))
  bases.push(box)
  if axes > 0 { sort_tallest_first(edit bases, axes - 1) }
}

// Overlaps often tie in height. A box then goes before those that it contains, which are skipped.
fn sort_tallest_first(edit boxes: List<Box>, up: Axis) {
  claim is_permutation(boxes, old boxes)
  claim every j in 0..boxes.size {
    every i in 0..j { boxes[i].sides[up] >= boxes[j].sides[up] }
  }

  boxes.sort_with((a, b) => (a.sides[up], a.sides) > (b.sides[up], b.sides))
}
