// The command line. This is the only module that reads or writes anything.
must only panic explicitly

import cli
import io
import system
import ./batches { Batch, Trial }
import ./first_pick
import ./measures { Measures }
import ./report
import ./shortlist { Percent }

// Measures competing designs by the exact volume that they dominate.
// A FILE is CSV with a header row and names in its first column, or - for standard input.
data Options {
  worst: List<Text>,     // the worst acceptable score on 2 to 4 columns, as in delay=100,cost=40
  maximize: List<Text>,  // the measures on which higher is better
  command: Command,
}

type Command =
  | volume(file: cli.FileOrDash)  // show a batch's volume, and what each design alone adds to it
  // pick any --first design, then those that add the most to any you --have, --until a target
  | shortlist(Shortlist)
  | compare(files: Files)  // compare batches, and list the tradeoffs that only one offers

type Files = List<cli.FileOrDash>
  where uses_of_stdin(it) <= 1, "can name standard input only once",
    without_repeats(it).size >= 2, "must name at least two batches"

data Shortlist {
  files: List<cli.FileOrDash>,  // the batches to pick from, all together
  count: Count?,  // how many designs to pick, at most: 5 by default, or any number with --until
  first: Text?,  // the result to pick first, by its name in the tables, even if another adds more
  have: cli.FileOrDash?,  // the designs in use, which the picks add to or replace
  until: Percent?,  // stop once N% of the total volume is covered
}
  where uses_of_stdin(files) + (if have?.text() == "-" { 1 } else { 0 }) <= 1,
    "standard input can be named only once",
    batch_files(files, have).size >= 1, "shortlist needs at least one batch to pick from"

type Count = Int where it >= 1

const default_count = 5

Options is cli.Cli {
  worst as "-w --worst LIMITS", maximize as "--maximize NAMES", command as "COMMAND"
}

Shortlist is cli.Cli {
  files as "FILES", count as "-n --count", first as "--first NAME", have as "--have FILE"
}

type BadInput { message: LogLine }

fn read_batch(file: cli.FileOrDash, measures: Measures) -> Batch {
  claim if succeeds { result.file == file.text() }

  bytes = io.reader_or_stdin(file.path()).read_all() catch e { fail BadInput { message: "{e}" } }
  text = bytes.utf8() else fail BadInput { message: "{file}: the text isn't UTF-8" }
  batches.parse(file.text(), text, measures) catch e { fail BadInput { message: "{file}: {e}" } }
}

spec fn files_of(offered: [Batch]) -> List<Text> { offered.map(batch => batch.file) }

fn read_batches(files: [cli.FileOrDash], measures: Measures) -> List<Batch> {
  claim if succeeds { files_of(result) == files.map(file => file.text()) }

  files.map(file => read_batch(file, measures))
}

fn uses_of_stdin(files: [cli.FileOrDash]) -> Int { files.count(file => file.text() == "-") }

// The names of the first `count` files, whole and once each, in the order of their first mentions.
spec fn names_among(files: [cli.FileOrDash], count: Int) -> List<Text> {
  range_list(0, min(count, files.size))
    .filter(at => not files[..at].any(earlier => earlier.text() == files[at].text()))
    .map(at => files[at].text())
}

fn without_repeats(files: [cli.FileOrDash]) -> List<cli.FileOrDash> {
  claim result.map(file => file.text()) == names_among(files, files.size)
  claim result.all_distinct(file => file.text())

  var seen = Set<Text>(), firsts = List<cli.FileOrDash>()
  for at, file in files {
    invariant every name: Text {
      seen.has(name) == files[..at].any(each => each.text() == name)
    }

    invariant firsts.map(each => each.text()) == names_among(files, at)

    if seen.add(file.text()) { firsts.push(file) }
  }

  firsts
}

// The file of the designs in use isn't one of the batches, even if it's named among them.
fn batch_files(files: [cli.FileOrDash], have: cli.FileOrDash?) -> List<cli.FileOrDash> {
  claim result.map(file => file.text())
    == names_among(files, files.size).filter(name => have?.text() != name)

  without_repeats(files).filter(file => have?.text() != file.text())
}

// std/cli would keep the last --have or --first, and so lose the earlier one's designs. It can only
// refuse repeats of every option at once, and its help says of any List that it can be repeated.
fn repeats(option: Str, args: [Text]) -> Bool {
  options = args[..args.find("--") else args.size]
  options.count(arg => arg.cut('=').0 == option) > 1
}

// Works out the figures of the shortlist that the options ask for.
fn pick(
  wanted: Shortlist,
  offered: [Batch],
  in_use: [Trial],
  measures: Measures,
) -> shortlist.Summary {
  claim terminates
  claim if wanted.first is none { succeeds }

  count = wanted.count else if wanted.until is none { default_count } else { system.no_limit }
  percent = wanted.until else 100
  name = wanted.first else return shortlist.summarize(offered, in_use, count, percent)
  first_pick.summarize(name, offered, in_use, measures, count, percent) catch e {
    fail BadInput { message: "can't put {system.unquoted_line(name)} first: {e}" }
  }
}

fn run(command: Command, measures: Measures) -> Text {
  claim before report.compare(offered, _) {
    command is :compare(files) and files_of(offered) == names_among(files, files.size)
  }

  claim before report.shortlist(_, offered, _, _, _) {
    command is :shortlist(wanted)
      and files_of(offered)
        == names_among(wanted.files, wanted.files.size).filter(name => wanted.have?.text() != name)
  }

  // Nobody is handed a list that doesn't start with the design that they promised.
  claim before report.shortlist(figures, offered, _, _, _) {
    if command is :shortlist(wanted) and wanted.first is some(name) {
      first_pick.starts_with(name, figures, offered)
    }
  }

  match command {
    :volume(file) => report.volume(read_batch(file, measures), measures)
    :shortlist(wanted) => {
      offered = read_batches(batch_files(wanted.files, wanted.have), measures)
      in_use = wanted.have.map(file => read_batch(file, measures))
      figures = pick(wanted, offered, in_use?.trials else [], measures)
      report.shortlist(figures, offered, in_use, wanted.until, measures)
    }
    :compare(files) => report.compare(read_batches(without_repeats(files), measures), measures)
  }
}

fn main() -> u8 {
  options = cli.read<Options>("tradeoffs") catch e { return cli.report(e) }
  args = Env.args().map(arg => copy arg.text())
  if ["--have", "--first"].first_where(option => repeats(option, args)) is some(option) {
    message: LogLine = "{system.unquoted_line(option)} can be given only once"
    return cli.report(cli.invalid("tradeoffs", message))
  }

  chosen = measures.parse(options.worst, options.maximize) catch e {
    return cli.report(cli.invalid("tradeoffs", "{e}"))
  }

  output = run(options.command, chosen) catch e { return io.report(1, "tradeoffs: {e.message}") }
  io.with_stdout(add => add(output)) catch e {
    return io.report(3, "tradeoffs: the output is incomplete: {e}")
  }

  0
}
