import ./grid { box }
import ./spellings { Label, as_seen, as_typed }

fn batch_of(text: Str) -> Batch {
  parse("t.csv", text, measures.parse(["delay=10,cost=20"], []))
}

fn names(text: Str) -> List<Text> { batch_of(text).trials.map(trial => trial.name.shown()) }

test "columns are found by name, and the others are ignored" {
  text = "\u{feff}design, cost ,note,delay\r\n\"a, b\", 5 ,ok,-1\r\n\r\nslow,1,,11"
  expect batch_of(text) == Batch {
    file: "t.csv",
    trials: [Trial { name: Name { given: "a, b" }, scores: [-1, 5], box: box(11, 15) }],
    rejects: [
      Reject {
        name: Name { given: "slow" },
        scores: [11, 1],
        failures: Failures { marks: [true, false, false, false] },
      },
    ],
  }
}

test "any number of columns may have blank headings" {
  expect names("name, delay, cost, , \na, 1, 2, , \n") == ["a"]
}

test "a header alone is an empty batch" {
  expect batch_of("delay,cost\n") == Batch { file: "t.csv", trials: [], rejects: [] }
}

test "line numbers stand in for names that are missing or shared" {
  expect names("delay,cost\n1,2\n\n3,4\n") == ["line 2", "line 4"]
  expect names("name,delay,cost\na,1,2\n,1,2\nb,1,2\na,3,4\n")
    == ["a (line 2)", "line 3", "b", "a (line 5)"]
}

test "the first column isn't a name, whichever measure it is" {
  expect names("cost,delay,note\n1,2,a\n") == ["line 2"]
}

test "names are trimmed, and are shared between trials and rejects" {
  batch = batch_of("name,delay,cost\n a ,1,2\na,11,2\n  ,11,2\na,3,4\n b,1,21\n")
  expect batch.trials.map(trial => trial.name.shown()) == ["a (line 2)", "a (line 5)"]
  expect batch.rejects.map(reject => reject.name.shown()) == ["a (line 3)", "line 4", "b"]
}

test "a name can't be taken for the one that another row is given" {
  expect names("name,delay,cost\nline 3,1,2\n,1,2\nline 9,1,2\n")
    == ["line 3 (line 2)", "line 3", "line 9"]
  expect names("name,delay,cost\na,1,2\na,1,2\na (line 2),1,2\n")
    == ["a (line 2)", "a (line 3)", "a (line 2) (line 4)"]
}

test "names that look the same are shared, and one that can't be seen is blank" {
  (a, b) =
    each(("a b", "a\u{a0}b"), ("a", "a\u{200e}"), ("a\tb", "a\u{1}b"), ("\u{e9}", "e\u{301}"))
  expect names("name,delay,cost\n{a},1,2\n{b},1,2\n\u{a0},1,2\n")
    == ["{a} (line 2)", "{b} (line 3)", "line 4"]
}

// The ways in which a row can take up more of the file than one line.
type Extra = Int where 0 <= it <= 2
data Layout { empty_lines: Extra, breaks_before: Extra, breaks_after: Extra, is_crlf: Bool }

// The number of the line that would be written next.
fn line_after(text: Str) -> Int { text.count("\n") + 1 }

// Adds a row that has a quoted note on each side of its scores, and returns the line it starts on.
fn add_row(edit text: Text, layout: Layout, label: Str, scores: Str) -> Int {
  ending = if layout.is_crlf { "\r\n" } else { "\n" }
  text.add(ending.repeat(layout.empty_lines))
  line = line_after(text)
  before = ending.repeat(layout.breaks_before)
  after = ending.repeat(layout.breaks_after)
  text.add("{label},\"{before}\",{scores},\"{after}\"{ending}")
  line
}

fn with_line(label: Str, line: Int) -> Text {
  if label == "" { "line {line}" } else { "{label} (line {line})" }
}

// Returns a file with these labels, and the line on which each row starts.
fn labeled_file(labels: [Text], layouts: [Layout]) -> (Text, List<Int>) {
  var text = "name,,delay,cost,\n", lines = List<Int>()
  for at, label in labels { lines.push(add_row(edit text, layouts[at], label, "1,2")) }
  (text, lines)
}

fn expect_own_names(labels: [Text], layouts: [Layout]) {
  (text, lines) = labeled_file(labels, layouts)
  given = names(text)
  expect Set.of(given.map(name => as_seen(name))).size == labels.size

  looks = labels.map(label => as_seen(label))
  for at, look in looks {
    label = if look == "" { "" } else { labels[at].trim() }
    is_taken = any other, rival in looks {
      other != at and (look == rival or look == with_line(rival, lines[other]))
    }

    expect given[at] == if look == "" or is_taken { with_line(label, lines[at]) } else { label }
  }
}

test "each row has a name of its own, which leads back to that row" (drawn: List<(Label, Layout)>) {
  labels = drawn.map(((label, _)) => as_typed(label))
  plain = Layout { empty_lines: 0, breaks_before: 0, breaks_after: 0, is_crlf: false }
  expect_own_names(labels, List.filled(labels.size, plain))
  expect_own_names(labels, drawn.map(((_, layout)) => layout))
}

test "no label can pass for another row's name, wherever that row is" (layouts: [Layout; 3]) {
  (_, lines) = labeled_file(["", "", ""], layouts)

  // Two rows share a label, and the third has that label with each line number in turn.
  label = each("", "x")
  imitator = each(0..3)
  for line in 1..=lines[2] + 1 {
    var labels: List<Text> = [label, label]
    labels.insert(imitator, with_line(label, line))
    expect_own_names(labels, layouts)
  }
}

test "a batch with a mistake is refused" {
  expect batch_of("") fails :missing_column("delay")
  expect batch_of("name,delay\na,1\n") fails :missing_column("cost")
  expect batch_of("delay,cost\n1\n") fails :bad_csv(csv.ParseError {
    line: 2,
    kind: :wrong_cell_count,
  })

  expect batch_of("delay,cost, cost\n") fails :bad_csv(csv.ParseError {
    kind: :duplicate_column,
    ..,
  })

  cell = each("", "1.5", "1e3", "many", "9223372036854775808")
  expect batch_of("delay,cost\n1,2\n3,{cell}\n") fails :bad_score(3, "cost", _)
}

fn message_for(text: Str) -> Text {
  _ = batch_of(text) catch e { return "{e}" }
  "accepted"
}

// A mistake in a row's cells is reported where the row starts, and one in its CSV where that is.
table Mistake | scores: Str | is_in_csv: Bool | message: Str {
  bad_first   | "1.5,2"     | false           | "delay must be a 64-bit whole number, but is 1.5"
  bad_second  | "1,many"    | false           | "cost must be a 64-bit whole number, but is many"
  short_row   | "1"         | false           | "a row has a different number of cells than the header"
  long_row    | "1,2,3"     | false           | "a row has a different number of cells than the header"
  bare_quote  | `1,2"`      | true            | "an unquoted cell contains a quote"
  after_quote | `1,"2"3`    | true            | "there's text after a cell's closing quote"
  bare_cr     | "1\r,2"     | true            | "a CR isn't followed by an LF"
}

test "a message names the line that's at fault, however the file is laid out" (
  header: Layout,
  earlier: List<Layout>,
  faulty: Layout,
  later: List<Layout>,
) {
  mistake = each(Mistake.all)
  var text: Text = each("", "\u{feff}")
  _ = add_row(edit text, header, "name", "delay,cost")
  for layout in earlier { _ = add_row(edit text, layout, "good", "1,2") }
  start = add_row(edit text, faulty, "bad", mistake.scores)
  for layout in later { _ = add_row(edit text, layout, "good", "1,2") }

  line = if mistake.is_in_csv { start + faulty.breaks_before } else { start }
  expect message_for(text) == "line {line}: {mistake.message}"
}

test "an unclosed quote is reported where it opens" (header: Layout, rows: List<Layout>) {
  var text = ""
  _ = add_row(edit text, header, "name", "delay,cost")
  for layout in rows { _ = add_row(edit text, layout, "good", "1,2") }
  expect message_for(text + "bad,,1,2,\"\ngood,,1,2,\n")
    == "line {line_after(text)}: a quote isn't closed"
}

test "a repeated heading is reported where the header starts" (header: Layout) {
  var text = ""
  line = add_row(edit text, header, "cost", "delay,cost")
  expect message_for(text) == "line {line}: two columns have the same name"
}
