// A slow model for the tests, which measures small boxes by listing their unit cells.
import ./boxes { Box }

// Sides are short, so that generated boxes often tie, nest and repeat.
type Side = u64 where it <= 4
pub data SmallBox { sides: [Side; 4] }

pub fn boxes_of(small: [SmallBox]) -> List<Box> {
  small.map(each => box(each.sides[0], each.sides[1], each.sides[2], each.sides[3]))
}

pub fn box(a: u64, b: u64, c: u64 = 1, d: u64 = 1) -> Box { Box { sides: [a, b, c, d] } }

pub fn count_cells(boxes: [Box]) -> Int {
  var cells = Set<(u64, u64, u64, u64)>()
  for each in boxes {
    for a in 0..each.sides[0] {
      for b in 0..each.sides[1] {
        for c in 0..each.sides[2] {
          for d in 0..each.sides[3] { cells.add((a, b, c, d)) }
        }
      }
    }
  }

  cells.size
}
