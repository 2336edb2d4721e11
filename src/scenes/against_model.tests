// Runs each command on generated studies, and compares what it prints with src/model.tests.
import server/scenarios { CommandResult, run_command, write_file }
import /src/main { refused, with_tool }
import /src/model { Sheet, Study }
import /src/shortlist { Percent }

// Starts a scene in which each of the study's batches is a file.
fn with_study(study: Study, scene: fn()) {
  with_tool(() => {
    for sheet in study.sheets { write_file(sheet.name, study.csv(sheet)) }
    scene()
  })
}

// Puts the study's files and measures after a command.
fn command_line(study: Study, command: Str) -> Text {
  files = study.sheets.map(sheet => "'{sheet.name}'").join(" ")
  "{command} {files} {study.options()}"
}

// Compares all that a run printed, apart from padding, with the model's report.
fn expect_printed(run: CommandResult, expected: Str) {
  expect CommandResult { ..run, stdout: model.unpadded(run.stdout) }
    == CommandResult { stdout: expected }
}

// The three steps above, for a test that runs just one command on a study.
fn expect_report(study: Study, command: Str, expected: Str, input: Str = "") {
  with_study(study, () => {
    expect_printed(run_command(command_line(study, command), input), expected)
  })
}

test "volume prints what the model does" (seed: u32) with scenarios {
  study = model.study(seed, each(2..=4))
  expect_report(study, "volume", study.volume_report())
}

test "shortlist prints what the model does" (seed: u32) with scenarios {
  study = model.study(seed, each(2..=4))
  (command, count) = each(("shortlist -n 2", 2), ("shortlist", 5), ("shortlist --count 99", 99))
  expect_report(study, command, study.shortlist_report(count))
}

test "shortlist prints what the model does for several batches" (seed: u32) with scenarios {
  study = model.study(seed, each(2..=4), sheet_count: each(2, 4))
  expect_report(study, "shortlist -n 99", study.shortlist_report(99))
}

test "shortlist prints what the model does with designs in use" (seed: u32) with scenarios {
  var study = model.study(seed, each(2..=4), sheet_count: each(2, 4))
  have = study.sheets.remove(0)
  count = each(2, 99)
  command = "shortlist -n {count} --have -"
  expect_report(study, command, study.shortlist_report(count, have), input: study.csv(have))
}

test "shortlist prints what the model does with a target" (seed: u32, until: Percent)
    with scenarios {
  var study = model.study(seed, each(2..=4), sheet_count: 3)
  have = study.sheets.remove(0)
  expect_report(study, "shortlist --until {until}", study.shortlist_report(99, none, until))

  command = "shortlist --until {until} -n 2 --have -"
  expect_report(study, command, study.shortlist_report(2, have, until), input: study.csv(have))
}

test "the reports match the model when a limit leaves little or nothing" (seed: u32, until: Percent)
    with scenarios {
  var study = model.study(seed, 2, sheet_count: 3)
  study.tighten(each(3, 5, 6))
  have = study.sheets.remove(0)
  expect_report(study, "compare", study.compare_report())

  command = "shortlist --until {until} --have -"
  expect_report(study, command, study.shortlist_report(99, have, until), input: study.csv(have))
}

test "shortlist does what the model does, whichever row is named first" (seed: u32, target: Percent)
    with scenarios {
  var study = model.study(seed, each(2..=4), sheet_count: each(2, 3))
  live = study.sheets.remove(0)
  (options, count, have, until): (Text, Int, Sheet?, Int?) =
    each(("", 5, none, none), ("-n 3 --have live --until {target}", 3, live, target))

  with_study(study, () => {
    write_file("live", study.csv(live))
    for name in live.names().first_items(1) + study.sheets.flat_map(sheet => sheet.names()) {
      run = run_command("{command_line(study, "shortlist")} {options} --first {name}")
      if study.refusal(name, have, until) is some(reason) {
        expect run.exit_code == 1 and run.stdout == ""
        expect run.stderr.contains(" {name} first: ") and run.stderr.contains(reason)
      } else {
        expect_printed(run, study.shortlist_report(count, have, until, name))
      }
    }
  })
}

test "naming the first pick changes nothing in the report" (seed: u32, target: Percent)
    with scenarios {
  var study = model.study(seed, each(2..=4), sheet_count: 3)
  live = study.sheets.remove(0)
  options = each("", "--have live --until {target}")
  with_study(study, () => {
    write_file("live", study.csv(live))
    command = "{command_line(study, "shortlist")} {options}"
    free = run_command(command)
    (_, some(picks)) = free.stdout.cut_text("share\n") else return
    expect run_command("{command} --first {picks.cut(' ').0}") == free
  })
}

test "compare prints what the model does" (seed: u32) with scenarios {
  study = model.study(seed, each(2..=4), sheet_count: each(2..=4))
  expect_report(study, "compare", study.compare_report())
}

// Each mention is the position of one of a study's four batches.
type Mention = Int where 0 <= it < 4
type Mentions = List<Mention> where it.size <= 8

test "naming a file again never changes a report" (seed: u32, mentions: Mentions) with scenarios {
  all = model.study(seed, 2, sheet_count: 4)
  typed = Study { scales: all.scales, sheets: mentions.map(at => all.sheets[at]) }
  var once_each = Study { scales: all.scales, sheets: [] }
  for sheet in typed.sheets { once_each.sheets.push_unique(sheet) }

  with_study(all, () => {
    run = run_command(command_line(typed, "compare"))
    if once_each.sheets.size < 2 {
      expect run == refused(2, "FILES: must name at least two batches (see --help)")
    } else {
      expect_printed(run, once_each.compare_report())
    }

    if once_each.sheets.is_empty() { return }
    expect_printed(run_command(command_line(typed, "shortlist")), once_each.shortlist_report(5))
  })
}
