// Reads a batch of trial results from CSV.
import csv
import system
import unicode
import ./boxes { Box }
import ./measures { Measures, are_failed_by, box_of, failed_by, is_acceptable }

// Scores are in the order of the measures.
pub data Trial { name: Text, scores: List<Int>, box: Box }

pub fn boxes_of(trials: [Trial]) -> List<Box> { trials.map(trial => trial.box) }

// A result that's past the worst acceptable score on the measures in `failed`, and so has no box.
pub data Reject { name: Text, scores: List<Int>, failed: List<Text> }

// A row that's shown under `name`, though its file gave it `label`, which isn't blank.
pub data Renamed { label: Text, name: Text }

// Each list is in the order of the file. A renamed row is also a trial or a reject.
pub data Batch {
  file: Text,  // the name of its file, as it was typed
  trials: List<Trial>,
  rejects: List<Reject>,
  renamed: List<Renamed> = [],
}

pub fn Batch.size(self) -> Int { @trials.size + @rejects.size }

pub spec fn trials_in(batches: [Batch]) -> [Trial] { batches.flat_map(batch => batch.trials) }

pub fn pooled(batches: [Batch]) -> List<Trial> {
  claim result == trials_in(batches)

  batches.flat_map(batch => batch.trials)
}

pub type BadBatch =
  | bad_csv(csv.ParseError)
  | missing_column(Text)
  | bad_score(line: Int, column: Text, cell: Text)

pub BadBatch is Shown {
  fn text(self) -> LogLine {
    match self {
      :bad_csv(e) => "line {e.line}: {system.unquoted_line(e.kind.message().text())}"
      :missing_column(name) => "the header has no column named {name}"
      :bad_score(line, column, cell) =>
        "line {line}: {column} must be a 64-bit whole number, but is {cell}"
    }
  }
}

data Row { line: Int, label: Text, scores: List<Int> }

// The cells of each row, as the CSV library defines them. The header is first.
spec fn records_in(text: Str) -> List<List<List<u8>>> {
  csv.table_of(csv.without_bom(text, true), ',')
}

// Headings that aren't blank are all different, and each measure has one.
spec fn is_valid_header(header: [List<u8>], measures: Measures) -> Bool {
  (every column, heading in header {
    every earlier in 0..column {
      heading.trim() == "" or header[earlier].trim() != heading.trim()
    }
  })
    and every measure in measures {
      any heading in header { heading.trim() == measure.name }
    }
}

// There's a cell for each heading, and a 64-bit whole number under each measure's.
spec fn is_valid_record(record: [List<u8>], header: [List<u8>], measures: Measures) -> Bool {
  record.size == header.size and every measure in measures {
    any column, heading in header {
      heading.trim() == measure.name
        and parsed_int(record[column].trim()) is some(score)
        and Int.min_value() <= score <= Int.max_value()
    }
  }
}

spec fn is_valid_file(text: Str, measures: Measures) -> Bool {
  records = records_in(text)
  csv.is_table(csv.without_bom(text, true), ',', system.no_limit)
    and records.size > 0
    and is_valid_header(records[0], measures)
    and every at in 1..records.size { is_valid_record(records[at], records[0], measures) }
}

// Each score is the number in the column that's headed by its measure's name.
spec fn are_scores_in(
  scores: [Int],
  record: [List<u8>],
  header: [List<u8>],
  measures: Measures,
) -> Bool {
  scores.size == measures.size and record.size == header.size and every axis, measure in measures {
    any column, heading in header {
      heading.trim() == measure.name and parsed_int(record[column].trim()) == scores[axis]
    }
  }
}

spec fn are_rows_in(rows: [Row], records: [List<List<u8>>], measures: Measures) -> Bool {
  records.size == rows.size + 1 and every at, row in rows {
    are_scores_in(row.scores, records[at + 1], records[0], measures)
  }
}

// The trial has the box of its scores.
pub spec fn is_scored(trial: Trial, measures: Measures) -> Bool {
  trial.scores.size == measures.size and box_of(measures, trial.scores) == trial.box
}

// Each row of scores is one trial or one reject, in order.
pub spec fn is_batch_of(batch: Batch, rows: [List<Int>], measures: Measures) -> Bool {
  batch.trials.map(trial => trial.scores) == rows.filter(row => is_acceptable(measures, row))
    and batch.rejects.map(reject => reject.scores)
      == rows.filter(row => not is_acceptable(measures, row))
    and batch.rejects.all(reject => are_failed_by(reject.failed, measures, reject.scores))
    and batch.trials.size + batch.rejects.size == rows.size
    and every trial in batch.trials { is_scored(trial, measures) }
}

pub fn parse(file: Str, text: Str, measures: Measures) -> Batch {
  claim terminates
  claim succeeds == is_valid_file(text, measures)
  claim if succeeds { result.file == file }
  claim if succeeds {
    read_rows(text, measures) returns rows
      and are_rows_in(rows, records_in(text), measures)
      and is_batch_of(result, rows.map(row => row.scores), measures)
      and result.size() == rows.size
  }

  rows = read_rows(text, measures) catch csv.ParseError(e) { fail BadBatch.bad_csv(e) }
  batch_of_rows(file, rows, measures)
}

fn batch_of_rows(file: Str, rows: [Row], measures: Measures) -> Batch {
  proved require every row in rows { row.scores.size == measures.size }
  claim result.file == file
  claim is_batch_of(result, rows.map(row => row.scores), measures)

  looks = rows.map(row => look_of(row.label))
  names = names_of(rows, looks)
  var batch = Batch { file, trials: [], rejects: [] }
  for at, row in rows {
    invariant is_batch_of(batch, rows[..at].map(each => each.scores), measures)

    name = names[at]
    if name != row.label and not looks[at].is_empty() {
      batch.renamed.push(Renamed { label: row.label, name })
    }

    if box_of(measures, row.scores) is some(box) {
      batch.trials.push(Trial { name, scores: row.scores, box })
    } else {
      batch.rejects.push(Reject {
        name,
        scores: row.scores,
        failed: failed_by(measures, row.scores),
      })
    }
  }

  batch
}

// A row goes by its label, unless that's blank, or looks like another row's with or without its
// line number. It then has its own line number, so no two names look the same.
fn names_of(rows: [Row], looks: [Text]) -> List<Text> {
  proved require looks.size == rows.size
  claim result.size == rows.size

  var uses = Map<Text, Int>()
  for at, look in looks {
    uses.increment(look)
    uses.increment(numbered(look, rows[at].line))
  }

  List.filled_by(rows.size, at => {
    row = rows[at]
    if looks[at].is_empty() { return numbered("", row.line) }
    if uses.get(looks[at]) == 1 { row.label } else { numbered(row.label, row.line) }
  })
}

fn numbered(label: Str, line: Int) -> Text {
  if label.is_empty() { "line {line}" } else { "{label} (line {line})" }
}

// What a reader sees of a label in a table, which replaces control characters. Names are only ever
// compared by this.
pub fn look_of(label: Text) -> Text {
  // For speed, since in printable ASCII only the spacing can differ.
  if label.bytes.all(byte => byte is ' '..='~') {
    return if label.has(' ') { label.words().list().join(" ") } else { label }
  }

  var visible = ""
  for char in unicode.format_table([[label]], []).chars {
    if not unicode.is_default_ignorable(char) { visible.push_char(char) }
  }

  unicode.words(unicode.nfc(visible)).join(" ")
}

fn read_rows(text: Str, measures: Measures) -> List<Row> {
  claim succeeds == is_valid_file(text, measures)
  claim if succeeds { are_rows_in(result, records_in(text), measures) }

  // A named_reader would look for repeated headings before they're trimmed, and refuse blank ones.
  spec records = records_in(text)
  var reader = csv.reader(text, ',')
  if not reader.next() { fail BadBatch.missing_column(measures[0].name) }
  headings: List<Text> = reader.row.map(heading => heading.trim())
  prove are_headings_in(headings, records[0])
  if has_repeat(headings) {
    fail csv.ParseError { line: reader.line, kind: :duplicate_column }
  }

  columns = measures.map(measure => {
    headings.find(measure.name) else fail BadBatch.missing_column(measure.name)
  })

  var rows = List<Row>()
  prove is_valid_header(records[0], measures)
  prove columns.size == measures.size
  prove every axis, column in columns {
    0 <= column < records[0].size and records[0][column].trim() == measures[axis].name
  }

  while reader.next() {
    invariant reader.separator_byte() == ','
      and not reader.is_exact()
      and not reader.has_failed()
      and reader.names.is_empty()
      and reader.max_cells == system.no_limit
    invariant csv.is_table(reader.remaining(), ',', system.no_limit)
      == csv.is_table(csv.without_bom(text, true), ',', system.no_limit)
    invariant rows.size < records.size
      and csv.table_of(reader.remaining(), ',') == records[rows.size + 1..]
    invariant every at, row in rows {
      are_scores_in(row.scores, records[at + 1], records[0], measures)
    }

    if reader.row.size != headings.size {
      fail csv.ParseError { line: reader.line, kind: :wrong_cell_count }
    }

    scores = columns.map(column => {
      cell = reader.row[column].trim()
      cell.to_int() else fail BadBatch.bad_score(reader.line, headings[column], cell)
    })

    // The first column labels the rows, unless it's a measure.
    label = if columns.has(0) { "" } else { reader.row[0].trim() }
    rows.push(Row { line: reader.line, label, scores })
  }

  rows
}

spec fn are_headings_in(headings: [Text], header: [List<u8>]) -> Bool {
  headings.size == header.size and every at, heading in headings { header[at].trim() == heading }
}

// Blank headings may repeat.
fn has_repeat(headings: [Text]) -> Bool {
  claim result == any at, heading in headings { heading != "" and headings[..at].has(heading) }

  var seen = Set<Text>()
  for heading in headings {
    if not heading.is_empty() and not seen.add(heading) { return true }
  }

  false
}
