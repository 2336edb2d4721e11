// Facts about counting cells. Most come in pairs: one for a whole count, by induction on the axes,
// and one for its layers, by induction on their number.
part of cells

pub proof fn nothing_is_empty(axes: Axes) { claim count([], axes) == 0 }

pub proof fn grows(inner: [Box], outer: [Box], axes: Axes) {
  require are_within(inner, outer, axes)
  decreases (axes, 0)
  claim count(inner, axes) <= count(outer, axes)

  if axes > 0 { grows_by_layer(inner, outer, axes - 1, longest_side) }
}

proof fn grows_by_layer(inner: [Box], outer: [Box], up: Axis, top: Int) {
  require are_within(inner, outer, up + 1)
  decreases (up, top)
  claim count_layers(inner, up, top) <= count_layers(outer, up, top)

  if top > 0 {
    grows_by_layer(inner, outer, up, top - 1)
    grows(reaching(inner, up, top), reaching(outer, up, top), up)
  }
}

pub proof fn nested(inner: [Box], middle: [Box], outer: [Box], axes: Axes) {
  require are_within(inner, middle, axes), are_within(middle, outer, axes)
  claim are_within(inner, outer, axes)
}

pub proof fn same_cover(a: [Box], b: [Box], axes: Axes) {
  require are_within(a, b, axes), are_within(b, a, axes)
  claim count(a, axes) == count(b, axes)

  grows(a, b, axes)
  grows(b, a, axes)  // Neither count is more than the other.
}

// A box that's no taller than the others gains the same in each of its layers.
pub proof fn prism(box: Box, others: [Box], up: Axis) {
  require every other in others { other.sides[up] >= box.sides[up] }
  claim gain(box, others, up + 1) == gain(box, others, up) * box.sides[up]

  prism_by_layer(box, others, up, longest_side)
}

proof fn prism_by_layer(box: Box, others: [Box], up: Axis, top: Int) {
  require top >= 0, every other in others { other.sides[up] >= box.sides[up] }
  decreases top
  claim count_layers(others + [box], up, top) - count_layers(others, up, top)
    == gain(box, others, up) * min(top, box.sides[up])

  if top > 0 {
    prism_by_layer(box, others, up, top - 1)
    if top <= box.sides[up] { prove reaching(others, up, top) == others }
  }
}

pub proof fn one_box(box: Box, up: Axis) {
  claim count([box], up + 1) == count([box], up) * box.sides[up]

  prism(box, [], up)
  nothing_is_empty(up)
}

pub spec fn overlaps(box: Box, others: [Box]) -> [Box] { others.map(other => other.overlap(box)) }

// A box gains its own cells, less those that it shares with the others.
pub proof fn inclusion_exclusion(box: Box, others: [Box], axes: Axes) {
  decreases (axes, 0)
  claim gain(box, others, axes) == count([box], axes) - count(overlaps(box, others), axes)

  if axes > 0 {
    inclusion_exclusion_by_layer(box, others, axes - 1, longest_side)
  }
}

proof fn inclusion_exclusion_by_layer(box: Box, others: [Box], up: Axis, top: Int) {
  decreases (up, top)
  claim count_layers(others + [box], up, top) - count_layers(others, up, top)
    == count_layers([box], up, top) - count_layers(overlaps(box, others), up, top)

  if top > 0 {
    inclusion_exclusion_by_layer(box, others, up, top - 1)
    overlaps_reaching(box, others, up, top)

    // In a layer that the box reaches, this is the same rule with one axis fewer.
    if top <= box.sides[up] { inclusion_exclusion(box, reaching(others, up, top), up) }
  }
}

proof fn overlaps_reaching(box: Box, others: [Box], up: Axis, layer: Int) {
  decreases others.size
  claim reaching(overlaps(box, others), up, layer)
    == if layer <= box.sides[up] { overlaps(box, reaching(others, up, layer)) } else { [] }

  if others.last() is some(last) {
    rest = others[..others.size - 1]
    overlaps_reaching(box, rest, up, layer)
    prove others == rest + [last]
    prove overlaps(box, others) == overlaps(box, rest) + [last.overlap(box)]
  }
}

// One step of the sweep, in which `bases` stand in for all of the earlier boxes.
pub proof fn sweep_step(box: Box, earlier: [Box], bases: [Box], up: Axis) {
  require every other in earlier { other.sides[up] >= box.sides[up] }
  require are_within(bases, earlier, up), are_within(earlier, bases, up)
  claim gain(box, earlier, up + 1) == gain(box, bases, up) * box.sides[up]
  claim if bases.any(base => base.contains(box, up)) { gain(box, earlier, up + 1) == 0 }
  claim are_within(bases + [box], earlier + [box], up)
  claim are_within(earlier + [box], bases + [box], up)

  prism(box, earlier, up)
  same_cover(earlier + [box], bases + [box], up)
  if bases.any(base => base.contains(box, up)) { same_cover(bases + [box], bases, up) }
}

// A box can only gain less once there's another box to share with.
pub proof fn gains_diminish(box: Box, others: [Box], another: Box, axes: Axes) {
  claim gain(box, others + [another], axes) <= gain(box, others, axes)

  inclusion_exclusion(box, others, axes)

  // The two gains differ only in their overlaps.
  inclusion_exclusion(box, others + [another], axes)
  grows(overlaps(box, others), overlaps(box, others + [another]), axes)
}

// A box's far corner is a cell of its own, unless the box is flat or one other holds all of it.
pub proof fn gains_unless_flat_or_held(box: Box, others: [Box], axes: Axes) {
  decreases (axes, 0)
  claim (gain(box, others, axes) > 0)
    == ((every axis in 0..axes { box.sides[axis] > 0 })
      and not others.any(other => other.contains(box, axes)))

  if others.any(other => other.contains(box, axes)) {
    grows(others + [box], others, axes)
  } else if axes > 0 {
    gains_by_layer(box, others, axes - 1, longest_side)
  }
}

proof fn gains_by_layer(box: Box, others: [Box], up: Axis, top: Int) {
  require not others.any(other => other.contains(box, up + 1))
  decreases (up, top)

  spec gained = count_layers(others + [box], up, top) - count_layers(others, up, top)
  claim gained >= 0
  claim if any axis in 0..=up { box.sides[axis] == 0 } {
    gained == 0
  } else {
    top < box.sides[up] or gained > 0
  }

  if top > 0 {
    gains_by_layer(box, others, up, top - 1)
    spec layer = reaching(others, up, top)
    grows(layer, layer + [box], up)
    gains_unless_flat_or_held(box, layer, up)
  }
}

// Boxes that each gain nothing don't gain anything together.
pub proof fn nothing_to_gain(boxes: [Box], chosen: [Box], axes: Axes) {
  require every box in boxes { gain(box, chosen, axes) <= 0 }
  decreases boxes.size
  claim count(chosen + boxes, axes) <= count(chosen, axes)

  if boxes.last() is some(last) {
    rest = boxes[..boxes.size - 1]
    nothing_to_gain(rest, chosen, axes)

    // The last box overlaps more once the rest are there, so it still gains nothing.
    inclusion_exclusion(last, chosen, axes)
    inclusion_exclusion(last, chosen + rest, axes)
    grows(overlaps(last, chosen), overlaps(last, chosen + rest), axes)
  }
}
