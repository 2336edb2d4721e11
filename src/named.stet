// Finds the result that --first names, and checks that it may be on the shortlist.
import system
import unicode
import ./batches { Batch, Trial }
import ./measures { Measures, failed_by }

// Why the named result can't be the first pick.
pub type Refusal =
  | missing
  | unacceptable(batch: Text, on: List<Text>)
  | beaten(batch: Text, by: Text)
  | matched_in_use(by: Text)
  | no_volume
  | target_reached

pub Refusal is Shown {
  fn text(self) -> LogLine {
    match self {
      :missing => "no batch has a result of that name"
      :unacceptable(batch, on) =>
        "its row in {batch} is unacceptable on {system.unquoted_line(on.join(", "))}"
      :beaten(batch, by) => "it's beaten by {by} in {batch}"
      :matched_in_use(by) => "it adds nothing to {by}, which is in use"
      :no_volume => "it has no volume, since one of its scores equals the worst"
      :target_reached => "the designs in use already reach the target"
    }
  }
}

// A table replaces control characters and leaves out direction marks, so a name that's copied from
// one may not be the name in the file.
fn as_shown(name: Text) -> Text { unicode.format_table([[name]], []) }

// Looks no further than the earliest batch that has the name, even if that result is unacceptable.
pub fn find(name: Text, names: [Text], batches: [Batch], measures: Measures) -> Trial {
  require names.size == batches.size

  wanted = as_shown(name)
  for at, batch in batches {
    if batch.trials.first_where(each => as_shown(each.name) == wanted) is some(trial) {
      return trial
    }

    if batch.rejects.first_where(each => as_shown(each.name) == wanted) is some(reject) {
      fail Refusal.unacceptable(names[at], failed_by(measures, reject.scores))
    }
  }

  fail Refusal.missing
}

// Naming a result doesn't let it off the rules that no pick is beaten, and each adds some volume.
pub fn check_worth_picking(trial: Trial, names: [Text], batches: [Batch], in_use: [Trial]) {
  require names.size == batches.size

  for at, batch in batches {
    if batch.trials.first_where(other => other.box.beats(trial.box)) is some(winner) {
      fail Refusal.beaten(names[at], winner.name)
    }
  }

  if in_use.first_where(other => other.box.contains(trial.box)) is some(design) {
    fail Refusal.matched_in_use(design.name)
  }

  if trial.box.sides.has(0) { fail Refusal.no_volume }
}
