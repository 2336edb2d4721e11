// What results are scored on, and how a row of scores becomes a box.
import ./boxes { Box, max_axes }

pub type Better = lower | higher
type Name = Text where not it.is_empty()
pub data Measure { name: Name, worst: Int, better: Better = :lower }
pub type Measures = List<Measure> where 2 <= it.size <= max_axes

spec fn is_no_worse(measure: Measure, score: Int, other: Int) -> Bool {
  if measure.better is :lower { score <= other } else { score >= other }
}

// Returns how far a score is from the worst acceptable one, or none if it's worse than that.
pub fn Measure.margin(self, score: Int) -> u64? {
  u64.of(match @better {
    :lower => i128(@worst) - score
    :higher => i128(score) - @worst
  })
}

spec fn distance(a: Int, b: Int) -> Int { max(a - b, b - a) }

pub spec fn is_acceptable(measures: Measures, scores: [Int]) -> Bool {
  scores.size == measures.size
    and every axis, measure in measures { is_no_worse(measure, scores[axis], measure.worst) }
}

// Returns none if any score is unacceptable.
pub fn box_of(measures: Measures, scores: [Int]) -> Box? {
  require scores.size == measures.size
  claim (result is not none) == is_acceptable(measures, scores)
  claim if result is some(box) {
    every axis in 0..max_axes {
      box.sides[axis]
        == if axis < measures.size { distance(scores[axis], measures[axis].worst) } else { 1 }
    }
  }

  var sides = [u64(1); max_axes]
  for axis, measure in measures { sides[axis] = try measure.margin(scores[axis]) }
  Box { sides }
}

// Marks the measures on which a result is past the worst. A list of their names would be slow to
// make for each row of a long file.
pub data Failures { marks: [Bool; max_axes] }

pub spec fn are_failures_of(failures: Failures, measures: Measures, scores: [Int]) -> Bool {
  scores.size == measures.size and every axis, measure in measures {
    failures.marks[axis] == not is_no_worse(measure, scores[axis], measure.worst)
  }
}

pub fn failures_of(measures: Measures, scores: [Int]) -> Failures {
  require scores.size == measures.size
  claim are_failures_of(result, measures, scores)
  claim result.names(measures).is_empty() == is_acceptable(measures, scores)

  var marks = [false; max_axes]
  for axis, measure in measures { marks[axis] = measure.margin(scores[axis]) is none }
  Failures { marks }
}

pub fn Failures.names(self, measures: Measures) -> List<Text> {
  claim result
    == range_list(0, measures.size).filter(axis => @marks[axis]).map(axis => measures[axis].name)

  var names = List<Text>()
  for axis, measure in measures {
    if @marks[axis] { names.push(measure.name) }
  }

  names
}

pub spec fn scores_beat(measures: Measures, a: [Int], b: [Int]) -> Bool {
  a != b
    and a.size == measures.size
    and b.size == measures.size
    and every axis, measure in measures { is_no_worse(measure, a[axis], b[axis]) }
}

// The other modules compare boxes. This says what that means for the scores.
pub proof fn boxes_compare_as_scores_do(measures: Measures, a: [Int], b: [Int]) {
  require a.size == measures.size, b.size == measures.size
  claim if box_of(measures, a) is some(box_a) and box_of(measures, b) is some(box_b) {
    is_as_good = every axis, measure in measures { is_no_worse(measure, a[axis], b[axis]) }
    box_a.contains(box_b) == is_as_good and box_a.beats(box_b) == (is_as_good and a != b)
  }
}

pub type BadMeasures = malformed(Text) | repeated(Text) | wrong_count(Int) | unknown(Text)

pub BadMeasures is Shown {
  fn text(self) -> LogLine {
    match self {
      :malformed(item) => "--worst needs NAME=N, where N is a 64-bit whole number, but has {item}"
      :repeated(name) => "--worst names {name} twice"
      :wrong_count(count) => "--worst needs two to four measures, but has {count}"
      :unknown(name) => "--maximize names {name}, which isn't in --worst"
    }
  }
}

// Reads the values of --worst, such as "delay=100,cost=40", and of --maximize.
pub fn parse(worst: [Text], maximize: [Text]) -> Measures {
  var measures = List<Measure>()
  for item in comma_separated(worst) {
    measure = parse_measure(item) else fail BadMeasures.malformed(item)
    if measures.any(other => other.name == measure.name) { fail BadMeasures.repeated(measure.name) }
    measures.push(measure)
  }

  for name in comma_separated(maximize) {
    edit measure =
      measures.first_where(each => each.name == name) else fail BadMeasures.unknown(name)
    measure.better = :higher
  }

  Measures.of(measures) else fail BadMeasures.wrong_count(measures.size)
}

fn parse_measure(item: Str) -> Measure? {
  (name, some(worst)) = item.cut_last('=') else return none
  if name.is_blank() { return none }
  Measure { name: try Name.of(name.trim()), worst: try worst.trim().to_int() }
}

fn comma_separated(values: [Text]) -> List<Text> {
  var items = List<Text>()
  for value in values {
    for item in value.split(',') { items.push(item.trim()) }
  }

  items
}
