// What each command prints.
import big { Integer }
import unicode
import ./batches { Batch, Reject, trials_in }
import ./comparison { Offer }
import ./front { Beaten, Kept }
import ./measures { Measures }
import ./row_names { Name }
import ./shortlist as picking { Percent, Pick }

pub fn volume(batch: Batch, measures: Measures) -> Text {
  claim terminates

  front.Summary { total, kept, beaten } = front.summarize(batch.trials)
  summary = """
    volume: {grouped(total)}
    results: {kept.size} kept, {beaten.size} beaten, {batch.rejects.size} unacceptable

    """

  paragraphs([
    summary,
    kept_table(kept, total, measures),
    beaten_table(beaten, kept, measures),
    reject_table(batch.rejects, measures),
  ])
}

fn kept_table(kept: [Kept], total: Integer, measures: Measures) -> Text {
  proved require every each in kept { 0 <= each.unique.value() <= total.value() }

  var table = Table.of_results("kept", measures, ["unique", "share"])
  for each in kept {
    volumes = [grouped(each.unique), percent(each.unique, total)]
    table.add_result(each.trial.name, each.trial.scores, volumes)
  }

  table.text()
}

fn beaten_table(beaten: [Beaten], kept: [Kept], measures: Measures) -> Text {
  proved require every each in beaten { each.winner < kept.size }

  var table = Table.of_results("beaten", measures, ["by"], :left)
  for each in beaten {
    table.add_result(each.trial.name, each.trial.scores, [kept[each.winner].trial.name.shown()])
  }

  table.text()
}

fn reject_table(rejects: [Reject], measures: Measures) -> Text {
  var table = Table.of_results("unacceptable", measures, ["on"], :left)
  for reject in rejects {
    table.add_result(reject.name, reject.scores, [reject.failures.names(measures).join(", ")])
  }

  table.text()
}

pub fn shortlist(
  figures: picking.Summary,
  batches: [Batch],
  in_use: Batch?,
  until: Percent?,
  measures: Measures,
) -> Text {
  proved require picking.is_drawn_from(figures, batches)
  claim terminates
  claim before pick_table(listed, _, _, _) { listed == figures.picks }

  picking.Summary { picks, replaced, already, covered, total, is_reached } = figures
  rows = row_count(batches)
  var summary = """
    shortlist: {picks.size} of {rows} {if rows == 1 { "result" } else { "results" }}
    volume: {grouped(covered)} of {grouped(total)}

    """

  summary.add(unacceptable_line(batches))
  if in_use is some(have) {
    counts = "{have.trials.size} acceptable, {have.rejects.size} unacceptable"
    summary.add("in use: {counts}, covering {grouped(already)}\n")
  }

  if until is some(target) {
    summary.add("target: {target}% {if is_reached { "reached" } else { "not reached" }}\n")
  }

  paragraphs([
    summary,
    pick_table(picks, total, batches, measures),
    replaced_table(replaced, picks, batches, measures),
  ])
}

fn row_count(batches: [Batch]) -> Int {
  claim result == batches.sum(batch => batch.trials.size + batch.rejects.size)

  var count = 0
  for batch in batches {
    count = count.checked_add(batch.size()) else panic("all of these rows fit in memory")
  }

  count
}

// The shortlist and the comparison don't list these results, so they say how many there are.
fn unacceptable_line(batches: [Batch]) -> Text {
  spec rejected = batches.sum(batch => batch.rejects.size)
  claim result
    == if rejected == 0 { "" } else { "unacceptable: " + signed_decimal(rejected) + "\n" }

  var count = 0
  for batch in batches {
    count = count.checked_add(batch.rejects.size) else panic("all of these rows fit in memory")
  }

  if count == 0 { "" } else { "unacceptable: {count}\n" }
}

fn pick_table(picks: [Pick], total: Integer, batches: [Batch], measures: Measures) -> Text {
  proved require every pick in picks { trials_in(batches).has(pick.trial) }
  proved require every pick in picks { 0 <= pick.covered.value() <= total.value() }

  var table =
    Table.of_results("pick", measures, ["adds", "covered", "share"], labels: batch_heading(batches))
  for pick in picks {
    volumes = [grouped(pick.adds), grouped(pick.covered), percent(pick.covered, total)]
    table.add_result(pick.trial.name, pick.trial.scores, volumes, batch_cell(pick, batches))
  }

  table.text()
}

fn replaced_table(replaced: [Beaten], picks: [Pick], batches: [Batch], measures: Measures) -> Text {
  proved require every pick in picks { trials_in(batches).has(pick.trial) }
  proved require every each in replaced { each.winner < picks.size }

  var table = Table.of_results("replaced", measures, ["by"] + batch_heading(batches), :left)
  for each in replaced {
    winner = picks[each.winner]
    by = [winner.trial.name.shown()] + batch_cell(winner, batches)
    table.add_result(each.trial.name, each.trial.scores, by)
  }

  table.text()
}

// The shortlist's tables have a batch column only if there are several batches.
fn batch_heading(batches: [Batch]) -> List<Text> {
  if batches.size >= 2 { ["batch"] } else { [] }
}

fn batch_cell(pick: Pick, batches: [Batch]) -> List<Text> {
  proved require trials_in(batches).has(pick.trial)

  if batches.size >= 2 { [batches[picking.source_of(pick, batches)].file] } else { [] }
}

pub fn compare(batches: [Batch], measures: Measures) -> Text {
  // A batch needs a rival, and is never its own.
  proved require batches.size >= 2 and batches.all_distinct(batch => batch.file)
  claim terminates

  comparison.Summary { combined, standings } = comparison.summarize(batches)
  var overview = Table {
    rows: [["batch", "results", "volume", "share", "alone"]],
    alignments: [:left, :right, :right, :right, :right],
  }

  var offers = List<Text>()
  for at, batch in batches {
    standing = standings[at]
    overview.rows.push([
      batch.file,
      "{batch.size()}",
      grouped(standing.volume),
      percent(standing.volume, combined),
      grouped(standing.alone),
    ])
    offers.push(offer_table(batch.file, standing.offers, measures))
  }

  summary = "combined volume: {grouped(combined)}\n{unacceptable_line(batches)}"
  paragraphs([summary, overview.text()] + offers)
}

fn offer_table(file: Str, offers: [Offer], measures: Measures) -> Text {
  var table = Table.of_results("only in {file}", measures, ["adds"])
  for offer in offers {
    table.add_result(offer.trial.name, offer.trial.scores, [grouped(offer.adds)])
  }

  table.text()
}

// The first row holds the headings.
type Table { rows: List<List<Text>>, alignments: List<unicode.Align> }

// Starts a table with a column of names, any other labels, each measure, and then the extra ones.
fn Table.of_results(
  title: Str,
  measures: Measures,
  extras: [Text],
  extra_alignment: unicode.Align = :right,
  labels: [Text] = [],
) -> Table {
  var headings: List<Text> = [title], alignments: List<unicode.Align> = [:left]
  headings += labels + measures.map(measure => measure.name) + extras
  alignments.grow_by(labels.size, :left)
  alignments.grow_by(measures.size, :right)
  alignments.grow_by(extras.size, extra_alignment)
  Table { rows: [headings], alignments }
}

fn Table.add_result(edit self, name: Name, scores: [Int], extras: [Text], labels: [Text] = []) {
  @rows.push([name.shown()] + labels + scores.map(score => "{score}") + extras)
}

// A table that has only its headings is left out.
fn Table.text(self) -> Text {
  if @rows.size == 1 { "" } else { unicode.format_table(@rows, @alignments) }
}

fn paragraphs(parts: [Text]) -> Text { parts.filter(part => not part.is_empty()).join("\n") }

fn grouped(number: Integer) -> Text {
  claim result == decimal_with_commas(number.value())

  number.decimal().with_commas()
}

// The nearest whole number of thousandths, with a half rounded up.
spec fn thousandths(part: Int, whole: Int) -> Int {
  if whole > 0 { (2000 * part + whole) / (2 * whole) } else { 0 }
}

// Rounds to a tenth of a percent, but shows 0.0% and 100.0% only when they're exact.
fn percent(part: Integer, whole: Integer) -> Text {
  proved require 0 <= part.value() <= whole.value()
  spec nearest = thousandths(part.value(), whole.value())
  claim if whole.value() == 0 {
    result == "-"
  } else if nearest == 0 and part.value() > 0 {
    result == "<0.1%"
  } else if nearest == 1000 and part.value() < whole.value() {
    result == ">99.9%"
  } else {
    result == signed_decimal(nearest / 10) + "." + signed_decimal(nearest % 10) + "%"
  }

  proof part.equals_by_value(whole)
  rounded = part.mul_int(1000).div_rounded(whole, :half_up) else return "-"
  tenths = rounded.to_int() else never
  prove tenths == nearest
  if tenths == 0 and not part.is_zero() { return "<0.1%" }
  if tenths == 1000 and part != whole { return ">99.9%" }
  "{tenths / 10}.{tenths % 10}%"
}
