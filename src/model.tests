// Makes up small studies, and works out what the command should print for them by listing cells.
// It's written from README.md and NOTES.md, and mustn't call any of the program's code.
import random

// Scores on this measure are a whole number of steps from the worst.
data Scale { name: Text, worst: Int, is_maximized: Bool, step: Int }

// `steps` says how much better than the worst each score is, so a negative one is unacceptable.
data Design { name: Text, steps: List<Int> }

// `columns` is the order in which this file lists the measures.
pub data Sheet { name: Text, columns: List<Int>, designs: List<Design> }

pub data Study { scales: List<Scale>, sheets: List<Sheet> }

// There are few scores, so that designs often tie, repeat and beat one another.
const most_steps = 5

// Each of these is a different file, but many would be alike if part of a name were lost or tidied.
const folders: List<Text> = [
  "",
  "mon/",
  "tue/",
  "./wed/",
  "runs/mon/",
  "runs//thu/",
  "/trials/",
  " two  spaces/",
  "the trials that were run again after the second review/mon/",
]

const file_names: List<Text> = [
  "results.csv",
  "Results.csv",
  "results",
  "results ",
  "results.old.csv",
  "re\u{301}sultats.csv",
]

pub fn batch_names() -> List<Text> {
  folders.flat_map(folder => file_names.map(file_name => folder + file_name))
}

pub fn study(seed: u32, measure_count: Int, sheet_count: Int = 1) -> Study {
  var rng = random.new(seed)
  scales = List.filled_by(measure_count, at => Scale {
    name: "m{at}",
    worst: rng.below(21) - 10,
    is_maximized: rng.below(2) == 0,
    step: [1, 1, 7, 100][rng.below(4)],
  })

  var names = batch_names()
  rng.shuffle(edit names)
  sheets = List.filled_by(sheet_count, at => {
    var columns = List.filled_by(measure_count, column => column)
    rng.shuffle(edit columns)
    size = rng.below(13)
    designs = List.filled_by(size, row => Design {
      name: "d{at}.{row}",
      steps: draw_steps(edit rng, measure_count),
    })

    Sheet { name: names[at], columns, designs }
  })

  Study { scales, sheets }
}

// A design that's good on everything would beat all the rest, so each has a limited budget.
fn draw_steps(edit rng: random.Rng, count: Int) -> List<Int> {
  var steps = List.filled(count, 1)
  for _ in 0..2 * count - rng.below(3) {
    at = rng.below(count)
    steps[at] = min(steps[at] + 1, most_steps)
  }

  // Some are on the worst point's edge or past it, and are then the best on another measure.
  while rng.below(6) == 0 {
    steps[rng.below(count)] = most_steps
    steps[rng.below(count)] = -rng.below(2)
  }

  steps
}

// Moves one measure's worst score by some steps, as a mistyped limit does, and leaves the scores.
pub fn Study.tighten(edit self, steps: Int) {
  edit scale = @scales[0]
  scale.worst += if scale.is_maximized { steps * scale.step } else { -steps * scale.step }
  for edit sheet in @sheets {
    for edit design in sheet.designs { design.steps[0] -= steps }
  }
}

pub fn Sheet.names(self) -> List<Text> { @designs.map(design => design.name) }

pub fn Study.options(self) -> Text {
  worst = @scales.map(scale => "{scale.name}={scale.worst}").join(",")
  maximize = @scales.filter(scale => scale.is_maximized).map(scale => " --maximize {scale.name}")
  "--worst {worst}{maximize.join("")}"
}

pub fn Study.csv(self, sheet: Sheet) -> Text {
  var text = "design,{sheet.columns.map(at => @scales[at].name).join(",")}\n"
  for design in sheet.designs {
    text.add("{design.name},{sheet.columns.map(at => @score(design, at)).join(",")}\n")
  }

  text
}

fn Study.score(self, design: Design, at: Int) -> Text {
  scale = @scales[at]
  margin = design.steps[at] * scale.step
  "{if scale.is_maximized { scale.worst + margin } else { scale.worst - margin }}"
}

fn Design.is_acceptable(self) -> Bool { @steps.all(steps => steps >= 0) }

fn Design.matches(self, other: Design) -> Bool {
  every at, steps in @steps { steps >= other.steps[at] }
}

fn Design.beats(self, other: Design) -> Bool { @matches(other) and @steps != other.steps }

fn Sheet.kept(self) -> List<Design> {
  @designs.filter(design => design.is_acceptable() and not @designs.any(each => each.beats(design)))
}

// Numbers each cell, with a digit for each measure. An unacceptable design has none.
fn Design.cells(self) -> List<Int> {
  var cells: List<Int> = [0]
  for steps in @steps {
    cells = cells.flat_map(cell => List.filled_by(max(steps, 0), digit => cell * 10 + digit))
  }

  cells
}

fn Study.volume(self, designs: [Design]) -> Int {
  var volume = Set.of(designs.flat_map(design => design.cells())).size
  for scale in @scales { volume *= scale.step }
  volume
}

fn share(part: Int, whole: Int) -> Text {
  if whole == 0 { return "-" }
  tenths = (2000 * part + whole) / (2 * whole)
  if tenths == 0 and part > 0 { return "<0.1%" }
  if tenths == 1000 and part < whole { return ">99.9%" }
  "{tenths / 10}.{tenths % 10}%"
}

fn Study.row(self, design: Design, extras: Str) -> Text {
  "{design.name} {List.filled_by(@scales.size, at => @score(design, at)).join(" ")} {extras}\n"
}

fn Study.listing(self, title: Str, extras: Str, rows: [Text]) -> Text {
  if rows.is_empty() { return "" }
  "\n{title} {@scales.map(scale => scale.name).join(" ")} {extras}\n{rows.join("")}"
}

// The reports below have one space between columns, since the fixed examples check the padding.
pub fn unpadded(report: Str) -> Text {
  report.lines().map(line => line.words().list().join(" ") + "\n").join("")
}

pub fn Study.volume_report(self) -> Text {
  designs = @sheets[0].designs
  kept = @sheets[0].kept()
  total = @volume(designs)
  var kept_rows = List<Text>(), beaten_rows = List<Text>(), reject_rows = List<Text>()
  for design in designs {
    if kept.has(design) {
      unique = total - @volume(kept.filter(other => other != design))
      kept_rows.push(@row(design, "{unique.with_commas()} {share(unique, total)}"))
    } else if design.is_acceptable() {
      winners = kept.filter(other => other.beats(design))
      beaten_rows.push(@row(design, winners[0].name))
    } else {
      var failed = List<Text>()
      for at, scale in @scales {
        if design.steps[at] < 0 { failed.push(scale.name) }
      }

      reject_rows.push(@row(design, failed.join(", ")))
    }
  }

  "volume: {total.with_commas()}\n"
    + "results: {kept.size} kept, {beaten_rows.size} beaten, {reject_rows.size} unacceptable\n"
    + @listing("kept", "unique share", kept_rows)
    + @listing("beaten", "by", beaten_rows)
    + @listing("unacceptable", "on", reject_rows)
}

// No two designs of a study have the same name, so each is in just one sheet.
fn Study.with_batch(self, design: Design) -> Text {
  if @sheets.size == 1 { return design.name }
  "{design.name} {@sheets.filter(sheet => sheet.designs.has(design))[0].name}"
}

fn is_at_least(part: Int, percent: Int, whole: Int) -> Bool {
  whole > 0 and 100 * part / whole >= percent
}

fn Study.unacceptable_line(self) -> Text {
  count = @sheets.flat_map(sheet => sheet.designs).count(design => not design.is_acceptable())
  if count == 0 { "" } else { "unacceptable: {count}\n" }
}

// Returns a part of the message that refuses this name for --first, or none if it's accepted.
pub fn Study.refusal(self, name: Str, have: Sheet?, until: Int?) -> Text? {
  designs = @sheets.flat_map(sheet => sheet.designs)
  owned: List<Design> = have?.designs else []
  named = designs.first_where(design => design.name == name) else return "no batch has"
  if not named.is_acceptable() { return "is unacceptable" }
  if designs.any(design => design.beats(named)) { return "it's beaten" }
  if @volume(owned + [named]) == @volume(owned) {
    return if owned.any(design => design.matches(named)) { "adds nothing" } else { "no volume" }
  }

  if until is some(target) and is_at_least(@volume(owned), target, @volume(owned + designs)) {
    return "already reach the target"
  }

  none
}

pub fn Study.shortlist_report(
  self,
  count: Int,
  have: Sheet? = none,
  until: Int? = none,
  first: Text? = none,
) -> Text {
  designs = @sheets.flat_map(sheet => sheet.designs)
  owned: List<Design> = have?.designs else []
  in_use = owned.filter(design => design.is_acceptable())
  total = @volume(in_use + designs)
  var picks = List<Design>(), rows = List<Text>()
  while picks.size < count and @volume(in_use + picks) < total {
    built = in_use + picks
    if until is some(target) and is_at_least(@volume(built), target, total) { break }
    var best = designs[0]
    for design in designs {
      if @volume(built + [design]) > @volume(built + [best]) { best = design }
    }

    if picks.is_empty() and designs.first_where(design => design.name == first) is some(named) {
      best = named
    }

    covered = @volume(built + [best])
    adds = covered - @volume(built)
    volumes = "{adds.with_commas()} {covered.with_commas()} {share(covered, total)}"
    rows.push(@row(Design { ..best, name: @with_batch(best) }, volumes))
    picks.push(best)
  }

  var replaced = List<Text>()
  for design in in_use {
    winners = picks.filter(pick => pick.beats(design))
    if not winners.is_empty() { replaced.push(@row(design, @with_batch(winners[0]))) }
  }

  noun = if designs.size == 1 { "result" } else { "results" }
  var report = "shortlist: {picks.size} of {designs.size} {noun}\n"
  report.add("volume: {@volume(in_use + picks).with_commas()} of {total.with_commas()}\n")
  report.add(@unacceptable_line())
  if have is not none {
    report.add("in use: {in_use.size} acceptable, {owned.size - in_use.size} unacceptable, ")
    report.add("covering {@volume(in_use).with_commas()}\n")
  }

  if until is some(target) {
    is_reached = is_at_least(@volume(in_use + picks), target, total)
    report.add("target: {target}% {if is_reached { "" } else { "not " }}reached\n")
  }

  batch = if @sheets.size > 1 { " batch" } else { "" }
  report.add(@listing("pick{batch}", "adds covered share", rows))
  report.add(@listing("replaced", "by{batch}", replaced))
  unpadded(report)
}

pub fn Study.compare_report(self) -> Text {
  combined = @volume(@sheets.flat_map(sheet => sheet.designs))
  var overview = "batch results volume share alone\n", offers = ""
  for sheet in @sheets {
    rivals = @sheets.filter(other => other.name != sheet.name).flat_map(other => other.designs)
    volume = @volume(sheet.designs)
    alone = combined - @volume(rivals)
    overview.add("{sheet.name} {sheet.designs.size} {volume.with_commas()} ")
    overview.add("{share(volume, combined)} {alone.with_commas()}\n")

    rows = sheet.kept()
      .filter(design => not rivals.any(rival => rival.matches(design)))
      .map(design => @row(design, (@volume(rivals + [design]) - @volume(rivals)).with_commas()))
    offers.add(@listing("only in {sheet.name}", "adds", rows))
  }

  summary = "combined volume: {combined.with_commas()}\n{@unacceptable_line()}"
  unpadded("{summary}\n{overview}{offers}")
}
