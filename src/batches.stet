// Reads a batch of trial results from CSV.
import csv
import system
import ./boxes { Box }
import ./measures { Failures, Measures, are_failures_of, box_of, failures_of, is_acceptable }
import ./row_names { Entry, Name, Roster }

// Scores are in the order of the measures.
pub data Trial { name: Name, scores: List<Int>, box: Box }

pub fn boxes_of(trials: [Trial]) -> List<Box> { trials.map(trial => trial.box) }

// A result that's past the worst acceptable point, and so has no box.
pub data Reject { name: Name, scores: List<Int>, failures: Failures }

// `file` is the name of the batch's file, as it was typed. Each row is in just one of the lists,
// which are in the order of the file.
pub data Batch { file: Text, trials: List<Trial>, rejects: List<Reject> }

pub fn Batch.size(self) -> Int { @trials.size + @rejects.size }

pub spec fn trials_in(batches: [Batch]) -> [Trial] { batches.flat_map(batch => batch.trials) }

pub fn pooled(batches: [Batch]) -> List<Trial> {
  claim result == trials_in(batches)

  batches.flat_map(batch => batch.trials)
}

pub type BadBatch =
  | bad_csv(csv.ParseError)
  | missing_column(Text)
  | bad_score(line: Int, column: Text, cell: Text)

pub BadBatch is Shown {
  fn text(self) -> LogLine {
    match self {
      :bad_csv(e) => "line {e.line}: {system.unquoted_line(e.kind.message().text())}"
      :missing_column(name) => "the header has no column named {name}"
      :bad_score(line, column, cell) =>
        "line {line}: {column} must be a 64-bit whole number, but is {cell}"
    }
  }
}

data Row { entry: Entry, scores: List<Int> }

// The cells of each row, as the CSV library defines them. The header is first.
spec fn records_in(text: Str) -> List<List<List<u8>>> {
  csv.table_of(csv.without_bom(text, true), ',')
}

// Headings that aren't blank are all different, and each measure has one.
spec fn is_valid_header(header: [List<u8>], measures: Measures) -> Bool {
  (every column, heading in header {
    every earlier in 0..column {
      heading.trim() == "" or header[earlier].trim() != heading.trim()
    }
  })
    and every measure in measures {
      any heading in header { heading.trim() == measure.name }
    }
}

// There's a cell for each heading, and a 64-bit whole number under each measure's.
spec fn is_valid_record(record: [List<u8>], header: [List<u8>], measures: Measures) -> Bool {
  record.size == header.size and every measure in measures {
    any column, heading in header {
      heading.trim() == measure.name
        and parsed_int(record[column].trim()) is some(score)
        and Int.min_value() <= score <= Int.max_value()
    }
  }
}

spec fn is_valid_file(text: Str, measures: Measures) -> Bool {
  records = records_in(text)
  csv.is_table(csv.without_bom(text, true), ',', system.no_limit)
    and records.size > 0
    and is_valid_header(records[0], measures)
    and every at in 1..records.size { is_valid_record(records[at], records[0], measures) }
}

// Each score is the number in the column that's headed by its measure's name.
spec fn are_scores_in(
  scores: [Int],
  record: [List<u8>],
  header: [List<u8>],
  measures: Measures,
) -> Bool {
  scores.size == measures.size and record.size == header.size and every axis, measure in measures {
    any column, heading in header {
      heading.trim() == measure.name and parsed_int(record[column].trim()) == scores[axis]
    }
  }
}

spec fn are_rows_in(rows: [Row], records: [List<List<u8>>], measures: Measures) -> Bool {
  records.size == rows.size + 1 and every at, row in rows {
    are_scores_in(row.scores, records[at + 1], records[0], measures)
  }
}

// The trial has the box of its scores.
pub spec fn is_scored(trial: Trial, measures: Measures) -> Bool {
  trial.scores.size == measures.size and box_of(measures, trial.scores) == trial.box
}

// Each row of scores is one trial or one reject, in order.
pub spec fn is_batch_of(batch: Batch, rows: [List<Int>], measures: Measures) -> Bool {
  batch.trials.map(trial => trial.scores) == rows.filter(row => is_acceptable(measures, row))
    and batch.rejects.map(reject => reject.scores)
      == rows.filter(row => not is_acceptable(measures, row))
    and batch.rejects.all(reject => are_failures_of(reject.failures, measures, reject.scores))
    and batch.trials.size + batch.rejects.size == rows.size
    and every trial in batch.trials { is_scored(trial, measures) }
}

pub fn parse(file: Str, text: Str, measures: Measures) -> Batch {
  claim terminates
  claim succeeds == is_valid_file(text, measures)
  claim if succeeds { result.file == file }
  claim if succeeds {
    read_rows(text, measures) returns rows
      and are_rows_in(rows, records_in(text), measures)
      and is_batch_of(result, rows.map(row => row.scores), measures)
      and result.size() == rows.size
  }

  rows = read_rows(text, measures) catch csv.ParseError(e) { fail BadBatch.bad_csv(e) }
  batch_of_rows(file, rows, measures)
}

fn batch_of_rows(file: Str, take rows: List<Row>, measures: Measures) -> Batch {
  proved require every row in rows { row.scores.size == measures.size }
  claim result.file == file
  claim is_batch_of(result, (old rows).map(row => row.scores), measures)

  var roster = Roster()
  for row in rows { roster.add(row.entry) }

  var batch = Batch { file, trials: [], rejects: [] }
  for at, row in take rows {
    invariant is_batch_of(batch, (old rows)[..at].map(each => each.scores), measures)

    name = roster.name_of(row.entry)
    if box_of(measures, row.scores) is some(box) {
      batch.trials.push(Trial { name, scores: row.scores, box })
    } else {
      failures = failures_of(measures, row.scores)
      batch.rejects.push(Reject { name, scores: row.scores, failures })
    }
  }

  batch
}

fn read_rows(text: Str, measures: Measures) -> List<Row> {
  claim succeeds == is_valid_file(text, measures)
  claim if succeeds { are_rows_in(result, records_in(text), measures) }

  // A named_reader would look for repeated headings before they're trimmed, and refuse blank ones.
  spec records = records_in(text)
  var reader = csv.reader(text, ',')
  if not reader.next() { fail BadBatch.missing_column(measures[0].name) }
  headings: List<Text> = reader.row.map(heading => heading.trim())
  prove are_headings_in(headings, records[0])
  if has_repeat(headings) {
    fail csv.ParseError { line: reader.line, kind: :duplicate_column }
  }

  columns = measures.map(measure => {
    headings.find(measure.name) else fail BadBatch.missing_column(measure.name)
  })

  var rows = List<Row>()
  prove is_valid_header(records[0], measures)
  prove columns.size == measures.size
  prove every axis, column in columns {
    0 <= column < records[0].size and records[0][column].trim() == measures[axis].name
  }

  while reader.next() {
    invariant reader.separator_byte() == ','
      and not reader.is_exact()
      and not reader.has_failed()
      and reader.names.is_empty()
      and reader.max_cells == system.no_limit
    invariant csv.is_table(reader.remaining(), ',', system.no_limit)
      == csv.is_table(csv.without_bom(text, true), ',', system.no_limit)
    invariant rows.size < records.size
      and csv.table_of(reader.remaining(), ',') == records[rows.size + 1..]
    invariant every at, row in rows {
      are_scores_in(row.scores, records[at + 1], records[0], measures)
    }

    if reader.row.size != headings.size {
      fail csv.ParseError { line: reader.line, kind: :wrong_cell_count }
    }

    scores = columns.map(column => {
      cell = reader.row[column].trim()
      cell.to_int() else fail BadBatch.bad_score(reader.line, headings[column], cell)
    })

    // The first column names the rows, unless it's a measure.
    given = if columns.has(0) { "" } else { reader.row[0].trim() }
    rows.push(Row { entry: Entry(given, reader.line), scores })
  }

  rows
}

spec fn are_headings_in(headings: [Text], header: [List<u8>]) -> Bool {
  headings.size == header.size and every at, heading in headings { header[at].trim() == heading }
}

// Blank headings may repeat.
fn has_repeat(headings: [Text]) -> Bool {
  claim result == any at, heading in headings { heading != "" and headings[..at].has(heading) }

  var seen = Set<Text>()
  for heading in headings {
    if not heading.is_empty() and not seen.add(heading) { return true }
  }

  false
}
