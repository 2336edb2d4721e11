import ./spellings { Label, Piece, as_seen, as_typed }

// Some of these look alike, and some are what a row with another of them is shown as.
const labels: List<Text> = [
  "",
  "a",
  "b",
  "a (line 2)",
  "a (line 3)",
  "line 2",
  `12" disk`,
  "\u{200b}",
  "a\u{a0}",
  "a\u{200e}  (line 2)",
  "\u{e9}\u{7}",
  "e\u{301}\u{1b}",
]

type Choice = Int where 0 <= it < 12
data Entry { label: Choice, is_acceptable: Bool }
type File = List<Entry> where it.size <= 4

// `given` is the row's name in its file, and `shown` is its name in the tables.
data Row { given: Text, shown: Text, trial: Trial? }

fn limits() -> Measures { measures.parse(["file=9,row=9"], []) }

// A row's scores say where it is, so that it can be found without going by its name.
fn batch_of(entries: File, file: Int) -> Batch {
  var text = "name,file,row\n"
  for at, entry in entries {
    label = labels[entry.label].replace(`"`, `""`)
    text.add("\"{label}\",{if entry.is_acceptable { file } else { 10 }},{at}\n")
  }

  batches.parse("f{file}", text, limits())
}

fn rows_of(entries: File, batch: Batch) -> List<Row> {
  List.filled_by(entries.size, at => {
    trial = batch.trials.first_where(each => each.scores[1] == at)
    reject = batch.rejects.first_where(each => each.scores[1] == at)
    name = trial?.name else reject?.name else never
    Row { given: labels[entries[at].label], shown: name.shown(), trial }
  })
}

// What's right for --first, in the words of README.md.
fn expected(typed: Str, files: [List<Row>]) -> Text {
  name = as_seen(typed)
  for at, rows in files {
    if rows.first_where(row => as_seen(row.shown) == name) is some(row) {
      trial = row.trial else return "its row in f{at} is unacceptable on file"
      return "picks {trial.scores}"
    }

    offers = rows.filter(row => name != "" and as_seen(row.given) == name).map(row => row.shown)
    if not offers.is_empty() {
      return "in f{at} it needs a line number, as in {offers.first_items(2).join(" or ")}"
    }
  }

  "no batch has a result of that name"
}

fn found(name: Text, all: [Batch]) -> Text {
  trial = find(name, all, limits()) catch e { return "{e}" }
  "picks {trial.scores}"
}

test "--first is settled by the earliest file that shows or gives the name" (files: [File; 3]) {
  all = List.filled_by(3, at => batch_of(files[at], at))
  rows = List.filled_by(3, at => rows_of(files[at], all[at]))
  for name in labels + rows.flat_map(each => each.map(row => row.shown)) {
    expect as_seen(found(name, all)) == as_seen(expected(name, rows))
  }
}

test "two names match exactly when they look alike, as they do within a file" (label: Label) {
  given = as_typed(label)
  alone = batches.parse("f0", "name,file,row\n{given},0,0\n", limits())
  if as_seen(given) == "" { return }

  // Each name that's tried has one piece put in, or in place of another.
  for piece in Piece.all {
    for at in 0..=label.size {
      for rest in [label[at..], label[min(at + 1, label.size)..]] {
        typed = (label[..at] + [piece] + rest).map(each => each.typed).join("")
        is_match = found(typed, [alone]) == "picks [0, 0]"
        expect is_match == (as_seen(typed) == as_seen(given))

        both = batches.parse("f0", "name,file,row\n{given},0,0\n{typed},0,1\n", limits())
        if is_match {
          expect both.trials[0].name.shown() == "{given.trim()} (line 2)"
        }
      }
    }
  }
}
