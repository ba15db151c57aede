// Every warning, in the order that they're given. main calls each `after_` function in turn, so a
// refused input stops those that are still to come. slips.stet says what's wrong with a line.
import cli
import system
import ./addresses
import ./answer { Answer }
import ./atlas { Atlas }
import ./roster { Roster }

// The maintainers file has been read, and may yet be refused.
pub fn after_reading(file: cli.File, roster: Roster) {
  for suspect in roster.suspects {
    warn_of_line(file, suspect.number, suspect.slip.early_warning() else continue)
  }
}

// It has sections, and each --ignore has found one.
pub fn after_ignoring(file: cli.File, roster: Roster) {
  unapplied = roster.sections.sum(section => section.unapplied.size)
  if unapplied > 0 {
    warn("N: and K: lines aren't applied, and {file} has {unapplied}")
  }
}

// Every input has been accepted, and the screen is about to open.
pub fn after_loading(file: cli.File, atlas: Atlas, skipped: [Text], preferred: [Text]) {
  for suspect in atlas.roster.suspects {
    warn_of_line(file, suspect.number, suspect.slip.late_warning(atlas.tree) else continue)
  }

  for value in without_repeats(skipped).filter(one => not atlas.roster.can_skip(one)) {
    warn("{file} has no person or mailing list {value} to skip")
  }

  for value in without_repeats(preferred).filter(one => not atlas.roster.can_prefer(one)) {
    warn("{file} has no person {value} to prefer")
  }
}

// The list or the headers have been printed.
pub fn after_printing(atlas: Atlas, answer: Answer) {
  for file in answer.unreached {
    // Interpolating the path as it is would cut a long one short.
    path = system.unquoted_line(atlas.tree.paths[file])
    warn("nobody in To reviews {path}")
  }

  for person in answer.list.left_off(atlas.roster) {
    label = system.unquoted_line(atlas.roster.people[person].label)
    warn("{label} is preferred, but isn't on the list")
  }
}

fn warn(message: LogLine) { Log.line("whoreviews: warning: {message}") }

fn warn_of_line(file: cli.File, number: Int, message: LogLine) {
  warn("{file}, line {number}: {message}")
}

// Keeps the first way that each address was written.
fn without_repeats(values: [Text]) -> List<Text> {
  values.group_by(value => addresses.distinct_keys(value)).map((_, spellings) => spellings[0])
}
