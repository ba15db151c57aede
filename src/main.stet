// whoreviews PATHS MAINTAINERS
//
// Browses a source tree by who maintains it, and then prints who should review the marked files.
import cli
import io
import screen_io { ScreenIo }
import system
import terminal
import extra/term_ui as ui
import ./answer { Answer, Form }
import ./atlas { Atlas }
import ./browser { Browser }
import ./changes { Change }
import ./line { printable }
import ./maintainers
import ./marks { Marks }
import ./roster { Roster }
import ./tree { FileId }
import ./view
import ./warnings

// Browses a source tree by who maintains it, and prints who should review the files that you mark.
data Options {
  paths: cli.FileOrDash,  // the tree's files, one on each line, or - for standard input
  maintainers: cli.File,  // a maintainers file in the Linux kernel's format
  changed: List<cli.FileOrDash>,  // start with the paths in each FILE marked
  ignored: List<Text>,  // leave out this section's claims, as for one that claims everything
  skipped: List<Text>,  // leave out the person or mailing list that has this address
  preferred: List<Text>,  // pick the person who has this address ahead of other reviewers
  mail: Bool,  // print a mail's To and Cc headers in place of the list
  print: Bool,  // print at once, with no screen
}

Options is cli.Cli {
  paths as "PATHS",
  maintainers as "MAINTAINERS",
  changed as "-c --changed FILE",
  ignored as "--ignore TITLE",
  skipped as "--skip ADDRESS",
  preferred as "--prefer ADDRESS"
}

// How long the program has to finish after a signal such as SIGTERM.
const time_to_stop = 5s

type BadInput { message: LogLine }

fn read_input(path: Path?) -> List<u8> {
  io.reader_or_stdin(path).read_all() catch e { fail BadInput { message: "{e}" } }
}

// No path has a NUL byte, but UTF-16 has them, and so does what `git diff -z` prints.
fn read_listing(argument: LogLine, file: cli.FileOrDash) -> List<u8> {
  listing = read_input(file.path())
  if listing.has(0) {
    source: LogLine = if file.path() is none { "standard input" } else { "{file}" }
    fail BadInput {
      message: "{source} ({argument}) has a NUL byte: give one path on each line, in UTF-8",
    }
  }

  listing
}

// Repeats are dropped, since each could stand for the whole tree.
fn read_changes(files: [cli.FileOrDash]) -> List<Change> {
  var changed = Set<Change>()
  for file in files {
    listing = read_listing("--changed", file)
    changed.extend(changes.parse(listing)) catch e {
      path = system.unquoted_line("\"{e.path}\"")  // This keeps all of a long one.
      fail BadInput { message: "--changed has {path}: give it from the top of the tree" }
    }
  }

  changed.keys()
}

fn read_maintainers(file: cli.File, ignored: [Text]) -> Roster {
  // This is decoded as paths are, so that a pattern that isn't UTF-8 can still match one.
  text = system.decode_file_name(read_input(file.path()))
  var roster = maintainers.parse(text) catch e {
    fail BadInput { message: "{file}, line {e.number}: {e.problem.message}" }
  }

  warnings.after_reading(file, roster)
  if roster.sections.is_empty() {
    fail BadInput { message: "{file} has no sections, so it isn't a maintainers file" }
  }

  for title in ignored {
    if not roster.ignore(title) { fail BadInput { message: "{file} has no section {title}" } }
  }

  warnings.after_ignoring(file, roster)
  roster
}

fn load(options: Options) -> (Atlas, Answer) {
  if (options.changed + [options.paths]).count(file => file.path() is none) > 1 {
    fail BadInput {
      message: "only one of PATHS and --changed can be standard input, and only once",
    }
  }

  var roster = read_maintainers(options.maintainers, options.ignored)
  for value in options.skipped { roster.skip(value) }
  for value in options.preferred { roster.prefer(value) }
  listed = tree.parse_paths(read_listing("PATHS", options.paths))
  changed = read_changes(options.changed)
  form: Form = if options.mail { :mail } else { :list }
  (atlas, answer) = mark_changes(roster, listed, changed, form) catch e {
    folder = if e.path.is_empty() { "./" } else { "{e.path}/" }
    fail BadInput { message: "the tree has nothing in {folder}, so list its files in --changed" }
  }

  warnings.after_loading(options.maintainers, atlas, options.skipped, options.preferred)
  (atlas, answer)
}

fn mark_changes(
  take roster: Roster,
  listed: [Text],
  changed: [Change],
  form: Form,
) -> (Atlas, Answer) {
  // The marked files are exactly the changed ones, and those in a changed folder.
  claim if succeeds {
    every file: FileId {
      result.1.marks.files.has(file) == any change in changed { change.marks(result.0.tree, file) }
    }
  }

  // Each changed path marks something, unless it's the top of an empty tree.
  claim if succeeds {
    every change in changed { change.path.is_empty() or change.is_in(result.0.tree) }
  }

  atlas = Atlas(roster, changes.tree_with(listed, changed))
  answer = Answer(atlas, Marks(atlas.tree, changes.marked_files(atlas.tree, changed)), form)
  (atlas, answer)
}

// The screen goes to the terminal even if standard output doesn't, so the list can be redirected.
fn run_on_screen(edit browser: Browser) -> ui.Ending {
  // Keys come from the terminal too, and standard input is left for whoever reads it next.
  if not Terminal.is_terminal(:input) { _ = terminal.take_over_input() }

  // With the mouse off, the terminal can still select an address to copy.
  options = ui.Options { uses_mouse: false, uses_alt: false }
  (ending, received) = terminal.take_over_output(() => {
    terminal.full_screen(time_to_stop, screen => with ScreenIo = screen.io() {
      ui.run(edit browser, options, (edit draft, edit provider) => with ui.View = edit provider {
        view.show(edit draft)
      })
    })
  })

  // If a signal stopped the program, it exits by that signal once main has returned.
  if received is some(signal) { Signals.exit_with_signal(signal) }
  ending
}

fn print_recipients(atlas: Atlas, answer: Answer) -> u8 {
  io.write_stdout(printable(answer.lines)) catch e {
    return io.report(1, "whoreviews: can't print the list: {e}")
  }

  warnings.after_printing(atlas, answer)
  0
}

fn main() -> u8 {
  // No path has a NUL byte, so a list that has one is never read as paths.
  claim before tree.written_paths(listing) { not listing.has(0) }

  // Input that's refused opens no screen, and prints no recipients.
  claim before run_on_screen(_) { load returned _ }
  claim before io.write_stdout(_) { load returned _ }

  options = cli.read<Options>("whoreviews") catch e { return cli.report(e) }
  (atlas, answer) = load(options) catch e { return io.report(2, "whoreviews: {e.message}") }
  if options.print { return print_recipients(atlas, answer) }

  var browser = Browser(atlas, answer)
  ending = run_on_screen(edit browser) catch e {
    return io.report(1, "whoreviews: can't use the terminal: {e}")
  }

  if ending is :interrupted { return 130 }  // as a shell reports Ctrl-C

  print_recipients(browser.atlas.value, browser.answer.value)
}
