// Reads a batch of trial results from CSV.
import csv
import system
import ./boxes { Box }
import ./measures { Measures, box_of, is_acceptable }

// Scores are in the order of the measures.
pub data Trial { name: Text, scores: List<Int>, box: Box }

pub fn boxes_of(trials: [Trial]) -> List<Box> { trials.map(trial => trial.box) }

// A result that's past the worst acceptable point, and so has no box.
pub data Reject { name: Text, scores: List<Int> }

pub data Batch { trials: List<Trial>, rejects: List<Reject> }

pub fn Batch.size(self) -> Int { @trials.size + @rejects.size }

pub type BadBatch =
  | bad_csv(csv.ParseError)
  | missing_column(Text)
  | bad_score(line: Int, column: Text, cell: Text)

pub BadBatch is Shown {
  fn text(self) -> LogLine {
    match self {
      :bad_csv(e) => "line {e.line}: {system.unquoted_line(e.kind.message().text())}"
      :missing_column(name) => "the header has no column named {name}"
      :bad_score(line, column, cell) =>
        "line {line}: {column} must be a 64-bit whole number, but is {cell}"
    }
  }
}

data Row { line: Int, label: Text, scores: List<Int> }

// Each row of scores is one trial or one reject, in order, and a trial has the box of its scores.
spec fn is_batch_of(batch: Batch, rows: [List<Int>], measures: Measures) -> Bool {
  batch.trials.map(trial => trial.scores) == rows.filter(row => is_acceptable(measures, row))
    and batch.rejects.map(reject => reject.scores)
      == rows.filter(row => not is_acceptable(measures, row))
    and batch.trials.size + batch.rejects.size == rows.size
    and every trial in batch.trials {
      trial.scores.size == measures.size and box_of(measures, trial.scores) == trial.box
    }
}

pub fn parse(text: Str, measures: Measures) -> Batch {
  claim if read_rows(text, measures) returns rows {
    succeeds and is_batch_of(result, rows.map(row => row.scores), measures)
  }

  rows = read_rows(text, measures) catch csv.ParseError(e) { fail BadBatch.bad_csv(e) }
  batch_of_rows(rows, measures)
}

fn batch_of_rows(rows: [Row], measures: Measures) -> Batch {
  claim is_batch_of(result, rows.map(row => row.scores), measures)

  var label_counts = Map<Text, Int>()
  for row in rows { label_counts.increment(row.label) }

  var batch = Batch { trials: [], rejects: [] }
  for at, row in rows {
    invariant is_batch_of(batch, rows[..at].map(each => each.scores), measures)

    name = row.name(is_label_shared: label_counts[row.label] > 1)
    if box_of(measures, row.scores) is some(box) {
      batch.trials.push(Trial { name, scores: row.scores, box })
    } else {
      batch.rejects.push(Reject { name, scores: row.scores })
    }
  }

  batch
}

fn Row.name(self, is_label_shared: Bool) -> Text {
  if @label.is_empty() { return "line {@line}" }
  if is_label_shared { "{@label} (line {@line})" } else { @label }
}

fn read_rows(text: Str, measures: Measures) -> List<Row> {
  var reader = csv.named_reader(text, ',')
  reader.rename_columns(name => name.trim())
  columns = measures.map(measure => {
    reader.names.find(measure.name) else fail BadBatch.missing_column(measure.name)
  })

  var rows = List<Row>()
  while reader.next() {
    scores = columns.map(column => {
      cell = reader.row[column].trim()
      cell.to_int() else fail BadBatch.bad_score(reader.line, reader.names[column], cell)
    })

    // The first column labels the rows, unless it's a measure.
    label = if columns.has(0) { "" } else { reader.row[0].trim() }
    rows.push(Row { line: reader.line, label, scores })
  }

  rows
}
