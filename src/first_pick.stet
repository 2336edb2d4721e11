// Starts a shortlist with the result that --first names. Every refusal of that name is made here.
import system
import unicode
import ./batches { Batch, Trial, trials_in }
import ./boxes { max_axes }
import ./cells
import ./measures { Measures }
import ./row_names { Name, look_of }
import ./shortlist { Percent, Summary, is_worth_picking }

// Why the named result can't be the first pick.
pub type Refusal =
  | missing
  | needs_line(batch: Text, offers: List<Text>)
  | unacceptable(batch: Text, on: List<Text>)
  | beaten(batch: Text, by: Text)
  | matched_in_use(by: Text)
  | no_volume
  | target_reached

pub Refusal is Shown {
  fn text(self) -> LogLine {
    match self {
      :missing => "no batch has a result of that name"
      :needs_line(batch, offers) =>
        "in {batch} it needs a line number, as in {system.unquoted_line(offers.join(" or "))}"
      :unacceptable(batch, on) =>
        "its row in {batch} is unacceptable on {system.unquoted_line(on.join(", "))}"
      :beaten(batch, by) => "it's beaten by {by} in {batch}"
      :matched_in_use(by) => "it adds nothing to {by}, which is in use"
      :no_volume => "it has no volume, since one of its scores equals the worst"
      :target_reached => "the designs in use already reach the target"
    }
  }
}

// Works out the figures for a shortlist that starts with the named result, or fails with a Refusal.
pub fn summarize(
  name: Text,
  batches: [Batch],
  in_use: [Trial],
  measures: Measures,
  count: Int,
  percent: Percent,
) -> Summary {
  require count >= 1
  claim if succeeds { starts_with(name, result, batches) }

  first = find(name, batches, measures)
  check_worth_picking(first, batches, in_use)
  summary = shortlist.summarize(batches, in_use, count, percent, first)

  // This comes last, since it takes the total volume, which is too slow to measure twice.
  if summary.picks.is_empty() { fail Refusal.target_reached }
  summary
}

pub spec fn starts_with(name: Text, summary: Summary, batches: [Batch]) -> Bool {
  summary.picks.size > 0 and is_meant_by(name, summary.picks[0].trial, batches)
}

spec fn is_shown_as(row: Name, name: Text) -> Bool { look_of(row.shown()) == look_of(name) }

// The row is shown under the name, or was given it in the file.
spec fn goes_by(row: Name, name: Text) -> Bool {
  is_shown_as(row, name) or (row.given != "" and look_of(row.given) == look_of(name))
}

spec fn accepts(batch: Batch, name: Text) -> Bool {
  any trial in batch.trials { is_shown_as(trial.name, name) }
}

spec fn has_name(batch: Batch, name: Text) -> Bool {
  (any trial in batch.trials { goes_by(trial.name, name) })
    or any reject in batch.rejects { goes_by(reject.name, name) }
}

spec fn is_earliest_with(name: Text, batches: [Batch], at: Int) -> Bool {
  0 <= at < batches.size
    and has_name(batches[at], name)
    and every earlier in 0..at { not has_name(batches[earlier], name) }
}

// The trial has this name, and is in the earliest batch in which any row does.
spec fn is_meant_by(name: Text, trial: Trial, batches: [Batch]) -> Bool {
  is_shown_as(trial.name, name) and any at, batch in batches {
    is_earliest_with(name, batches, at) and batch.trials.has(trial)
  }
}

// Looks no further than the earliest batch that has the name, even if it's refused there.
fn find(name: Text, batches: [Batch], measures: Measures) -> Trial {
  claim succeeds
    == any at, batch in batches { is_earliest_with(name, batches, at) and accepts(batch, name) }
  claim if succeeds {
    is_meant_by(name, result, batches) and trials_in(batches).has(result)
  }

  wanted = look_of(name)
  for at, batch in batches {
    invariant every earlier in 0..at { not has_name(batches[earlier], name) }

    if batch.trials.first_where(each => look_of(each.name.shown()) == wanted) is some(trial) {
      return trial
    }

    if batch.rejects.first_where(each => look_of(each.name.shown()) == wanted) is some(reject) {
      fail Refusal.unacceptable(batch.file, reject.failures.names(measures))
    }

    numbered = batch.trials.filter(each => each.name.is_numbered_as(wanted)).map(each => each.name)
      + batch.rejects.filter(each => each.name.is_numbered_as(wanted)).map(each => each.name)
    if not numbered.is_empty() { fail Refusal.needs_line(batch.file, offers_from(numbered)) }
  }

  fail Refusal.missing
}

// Offers the two rows with the lowest line numbers. They're written as a table prints them, since a
// message's escapes couldn't be typed back.
fn offers_from(rows: [Name]) -> List<Text> {
  lines = rows.filter_map(row => row.line).sorted()
  lines.first_items(2).map(line => {
    row = rows.first_where(each => each.line == line) else never
    unicode.format_table([[row.shown()]], []).trim()
  })
}

// Naming a result doesn't let it off the rules that no pick is beaten, and each adds some volume.
fn check_worth_picking(trial: Trial, batches: [Batch], in_use: [Trial]) {
  proved require trials_in(batches).has(trial)
  claim succeeds == is_worth_picking(trial, trials_in(batches), in_use)

  proof cells.gains_unless_flat_or_held(trial.box, in_use.map(design => design.box), max_axes)
  for batch in batches {
    if batch.trials.first_where(other => other.box.beats(trial.box)) is some(winner) {
      fail Refusal.beaten(batch.file, winner.name.shown())
    }
  }

  if in_use.first_where(other => other.box.contains(trial.box)) is some(design) {
    fail Refusal.matched_in_use(design.name.shown())
  }

  if trial.box.sides.has(0) { fail Refusal.no_volume }
}
