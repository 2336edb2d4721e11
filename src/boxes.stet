// The box between a result and the worst acceptable point.
//
// All boxes share that point as a corner, so a box is just the lengths of its sides, and a longer
// side is a better score. A function that takes `axes` looks at only that many leading sides, which
// is how a cross-section is measured.
import big { Integer }
import ./cells

pub const max_axes = 4

pub type Axis = Int where 0 <= it < max_axes
pub type Axes = Int where 0 <= it <= max_axes

// With fewer than four measures, the spare sides are 1, which leaves every volume as it is.
pub data Box { sides: [u64; max_axes] }

pub fn Box.contains(self, other: Box, axes: Axes = max_axes) -> Bool {
  every axis in 0..axes { other.sides[axis] <= @sides[axis] }
}

// True if this box's result is no worse on any measure, and better on at least one.
pub fn Box.beats(self, other: Box) -> Bool { @contains(other) and not other.contains(self) }

pub fn Box.overlap(self, other: Box) -> Box {
  claim every axis in 0..max_axes { result.sides[axis] == min(@sides[axis], other.sides[axis]) }

  [a, b, c, d] = @sides
  [w, x, y, z] = other.sides
  Box { sides: [min(a, w), min(b, x), min(c, y), min(d, z)] }
}

pub fn Box.volume(self, axes: Axes = max_axes) -> Integer {
  claim result.value() == cells.count([self], axes)

  var product = Integer.from_int(1)
  for axis in 0..axes {
    proof cells.one_box(self, axis)
    product = product.mul(Integer.from_i128(@sides[axis]))
  }

  product
}
