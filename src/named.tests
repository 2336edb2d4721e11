// Some of these are what a row with another of them is shown as.
const labels: List<Text> = ["", "a", "b", "a (line 2)", "a (line 3)", "line 2", `12" disk`]

type Choice = Int where 0 <= it < 7
data Entry { label: Choice, is_acceptable: Bool }
type File = List<Entry> where it.size <= 4

// `given` is the row's name in its file, and `shown` is its name in the tables.
data Row { given: Text, shown: Text, trial: Trial? }

fn limits() -> Measures { measures.parse(["file=9,row=9"], []) }

// A row's scores say where it is, so that it can be found without going by its name.
fn batch_of(entries: File, file: Int) -> Batch {
  var text = "name,file,row\n"
  for at, entry in entries {
    label = labels[entry.label].replace(`"`, `""`)
    text.add("\"{label}\",{if entry.is_acceptable { file } else { 10 }},{at}\n")
  }

  batches.parse(text, limits())
}

fn rows_of(entries: File, batch: Batch) -> List<Row> {
  List.filled_by(entries.size, at => {
    trial = batch.trials.first_where(each => each.scores[1] == at)
    reject = batch.rejects.first_where(each => each.scores[1] == at)
    Row { given: labels[entries[at].label], shown: trial?.name else reject?.name else "", trial }
  })
}

// What's right for --first, in the words of README.md.
fn expected(name: Str, files: [List<Row>]) -> Text {
  for at, rows in files {
    if rows.first_where(row => row.shown == name) is some(row) {
      trial = row.trial else return "its row in f{at} is unacceptable on file"
      return "picks {trial.scores}"
    }

    offers = rows.filter(row => name != "" and row.given == name).map(row => row.shown)
    if not offers.is_empty() {
      return "in f{at} it needs a line number, as in {offers.first_items(2).join(" or ")}"
    }
  }

  "no batch has a result of that name"
}

fn found(name: Text, all: [Batch]) -> Text {
  trial = find(name, ["f0", "f1", "f2"], all, limits()) catch e { return "{e}" }
  "picks {trial.scores}"
}

test "--first is settled by the earliest file that shows or gives the name" (files: [File; 3]) {
  all = List.filled_by(3, at => batch_of(files[at], at))
  rows = List.filled_by(3, at => rows_of(files[at], all[at]))
  for name in labels + rows.flat_map(each => each.map(row => row.shown)) {
    expect found(name, all) == expected(name, rows)
  }
}
