// `run` runs the real main on a fake machine. This file tests how a run ends, and end_to_end/ has
// a file for each other subject.
import shlex
import sockets { FakeSignals }
import system { FakeDisk, FakeEnv, FakeLog, FakeStdin, FakeStdout }
import unix { FakeTerminal }
import ./samples { dana_for_ring, example_list, legend, ring }

pub data Outcome {
  code: u8,
  has_opened_screen: Bool,
  output: Text,  // What's on standard output after the screen, if there was one.
  errors: List<Text>,
  exit_signal: unix.SignalKind?,
}

pub type Mishap = sigterm | full_disk

// The files `paths`, `MAINTAINERS` and `changed` are the example's, unless they're given here.
// There's only a terminal if there are keys to press.
pub fn run(
  options: Str,  // These are split as a shell would.
  changed: [u8] = samples.example_changes,
  maintainers: [u8] = samples.example_maintainers,
  paths: [u8] = samples.example_paths,
  keys: [Str] = [],  // Each group is typed a simulated second after the one before.
  inputs: Str = "paths MAINTAINERS --changed changed",
  lists: [Text] = [],  // Each is given as one more --changed.
  piped: [u8] = [],
  mishap: Mishap? = none,
) -> Outcome {
  var arguments = shlex.split("{inputs} {options}") else panic("a quote is never closed")
  var disk = FakeDisk.new()
  disk.files["paths"] = paths
  disk.files["MAINTAINERS"] = maintainers
  disk.files["changed"] = changed
  for at, list in lists {
    disk.files["list{at}"] = copy list.bytes
    arguments.extend(["--changed", "list{at}"])
  }

  has_terminal = not keys.is_empty()
  if has_terminal { run_as_written() }  // If a key were lost, the program would rightly wait.

  with Env = FakeEnv { arguments },
      Fs, Disk = take disk,
      Log = FakeLog.new(),
      Signals = FakeSignals.new(),
      Stdin = FakeStdin { input: piped, stays_open: has_terminal },
      Stdout, Console = FakeStdout.new(),
      Terminal = FakeTerminal { attached: has_terminal } {
    for at, group in keys { Stdin.after(1s * (at + 1), group) }
    if mishap == :sigterm { Signals.after(1s * (keys.size + 1), :term) }
    if mishap == :full_disk { Stdout.write_unbuffered.answer_next(:failed(:full)) }

    code = main()
    expect Terminal.mode is :normal
    written = Stdout.out.utf8_lossy()
    (_, after_screen) = written.cut_text(leave_screen)
    Outcome {
      code,
      has_opened_screen: after_screen is not none,
      output: after_screen else written,
      errors: Log.lines,
      exit_signal: Signals.exit_signal,
    }
  }
}

const leave_screen = "\x1b[?1049l"

// Returns the output of a run that has to have succeeded.
pub fn Outcome.printed(self) -> Text {
  expect @code == 0
  @output
}

// This is `printed`, for a run that has to have given no warning either.
pub fn Outcome.printed_quietly(self) -> Text {
  expect @errors == []
  @printed()
}

// The lines of the output that have an address.
pub fn Outcome.people(self) -> List<Text> {
  @printed().lines().filter(line => line.has('@')).map(line => copy line)
}

pub fn Outcome.says(self, words: Str) -> Bool { @errors.any(line => line.contains(words)) }

// The lines of the maintainers file that were warned of.
pub fn Outcome.warned_lines(self) -> List<Int> {
  @errors.filter_map(
    line => (try line.cut_text("warning: MAINTAINERS, line ").1).cut(':').0.to_int()
  )
}

pub fn Outcome.is_refused(self, words: Str) -> Bool {
  @code == 2 and not @has_opened_screen and @output.is_empty() and @says(words)
}

test "q puts the terminal back, and then prints the list" {
  outcome = run("", "net/socket.c\n", keys: ["q"])
  expect outcome.has_opened_screen
  expect outcome.printed()
    .contains("<ann@example.org>\n  maintains NETWORKING (F: net/)\n  * net/socket.c\n")
}

test "what's printed follows the marks made on the screen" {
  list = run("", "net/socket.c\n", keys: ["cjj\rjj q"]).printed()
  expect list.contains("* fs/inode.c\n") and not list.contains("Ann")
}

test "a folder that's marked inside a subsystem prints just the files that it has there" {
  expect run("", changed: "", keys: ["2jjj\r q"]).printed() == """
    Chen Wei <chen@example.org>
      maintains KESTREL ETHERNET (F: drivers/net/kestrel/)
      * drivers/net/kestrel/main.c
      * drivers/net/kestrel/ring.c

    {legend}
    """
}

test "--print needs no terminal, and prints what q would" {
  expect each(run("--print"), run("", keys: ["q"])).printed_quietly() == example_list
}

test "--print prints nothing if nothing has changed" {
  expect run(each("--print", "--print --mail"), changed: "").printed_quietly() == ""
}

test "--print prints nothing if an input is refused" {
  expect run(each("--print", "--print --mail"), "net/mesh/\n").is_refused("list its files")
}

test "Ctrl-C isn't a success, and prints no list" {
  outcome = run("", keys: ["\x03"])
  expect outcome.code == 130 and outcome.has_opened_screen and not outcome.output.contains("Ann")
}

test "the terminal is put back after SIGTERM" {
  expect run("", keys: ["j"], mishap: :sigterm).exit_signal == :term
}

test "it says so if there's no terminal" {
  outcome = run("")
  expect outcome.code == 1 and outcome.says("can't use the terminal")
}

test "it says so if the list can't be printed" {
  outcome = run("--print", mishap: :full_disk)
  expect outcome.code == 1 and outcome.says("can't print the list")
}

// The tests from here on have yet to move to `run`.
fn example_disk() -> FakeDisk {
  var disk = FakeDisk.new()
  disk.files["paths"] = copy samples.example_paths.bytes
  disk.files["MAINTAINERS"] = copy samples.example_maintainers.bytes
  disk.files["changed"] = copy "net/socket.c\n".bytes
  disk
}

with Env = FakeEnv { vars: Map(), arguments: ["paths", "MAINTAINERS", "--changed", "changed"] },
  Fs, Disk = example_disk(),
  Log = FakeLog.new(),
  Signals = FakeSignals.new(),
  Stdin = FakeStdin { input: [], stays_open: true },
  Stdout, Console = FakeStdout.new(),
  Terminal = FakeTerminal.new()

fn has_logged(words: Str) -> Bool { Log.lines.any(line => line.contains(words)) }

fn warned_lines() -> List<Int> {
  Log.lines.filter_map(
    line => (try line.cut_text("warning: MAINTAINERS, line ").1).cut(':').0.to_int()
  )
}

// Runs the program with --print and no terminal, and returns all of its output.
fn print_with(options: Str, changed: Str = samples.example_changes) -> Text {
  run_as_written()
  Terminal.attached = false
  Fs.files["changed"] = copy changed.bytes
  for word in "--print {options}".words() { Env.arguments.push(word) }
  expect main() == 0
  Stdout.out.utf8_lossy()
}

fn people_in(list: Str) -> List<Text> {
  list.lines().filter(line => line.has('@')).map(line => copy line)
}

// Runs the program on a project that names Ann in this way, and again as `Ann <ann@x>`.
fn print_with_ann_as(written: Str, options: Str) -> Text {
  sections = "A\nM: Bo <bo@x>\nM: {written}\nF: a/\n\nB\nM: Ann <ann@x>\nF: b/"
  Fs.files["MAINTAINERS"] = sections.into_bytes()
  Fs.files["paths"] = copy "a/1\nb/1".bytes
  print_with(options, "a/1\nb/1")
}

const ann_for_both = """
  Ann <ann@x>
    maintains A (F: a/)
    * a/1
    maintains B (F: b/)
    * b/1

  {legend}
  """

test "a line that repeats an address names the person who has it" {
  (options, expected) = each(("", ann_for_both), ("--mail", "To: Ann <ann@x>\n"))
  written = each("ann@x (ann@x)", "Ann <ann@x<mailto:ann@x>>")
  expect print_with_ann_as(written, options) == expected and Log.lines.is_empty()
}

test "a line's second address is warned of, and is nobody's" {
  is_skipped = each(false, true)
  options = if is_skipped { "--skip ann@old.x" } else { "" }
  expect print_with_ann_as("ann@x, ann@old.x", options) == ann_for_both
  expect warned_lines() == [3] and has_logged("several addresses")
  expect has_logged("no person or mailing list") == is_skipped
  expect Log.lines.size == if is_skipped { 2 } else { 1 }
}

test "skipping a line's first address skips its person" {
  expect print_with_ann_as("ann@x, ann@old.x", "--skip ann@x") == """
    Bo <bo@x>
      maintains A (F: a/)
      * a/1

    Unowned
      B (F: b/) names only skipped people
        b/1

    {legend}
    """
}

test "an option's address can have a name or brackets" {
  (option, value) = each(
    ("--skip", "<chen@example.org>"),
    ("--skip", "Chen Wei <CHEN@example.org>"),
    ("--prefer", "Dana Ruiz <dana@example.org>"),
  )
  Env.arguments.extend([option, value])
  expect print_with("", ring) == dana_for_ring and Log.lines.is_empty()
}

test "an unknown address gets one warning, however it's written" {
  option = each("--skip", "--prefer")
  expect people_in(print_with("{option} zed@x {option} <ZED@x> {option} zed@x", ring))
    == ["Chen Wei <chen@example.org>"]
  expect Log.lines.size == 1 and has_logged("zed@x")
}

test "a value with two addresses changes nothing, and is warned of" {
  (option, value) = each(
    ("--skip", "chen@example.org, dana@example.org"),
    ("--skip", "Chen <chen@example.org> (or zed@x)"),
    ("--prefer", "dana@example.org, chen@example.org"),
  )
  Env.arguments.extend([option, value, option, value.upper_ascii()])
  expect people_in(print_with("", ring)) == ["Chen Wei <chen@example.org>"]
  expect Log.lines.size == 1 and has_logged(value)
}

// Bo is named first for the folder's file, but Ann maintains the earlier section.
fn give_tie(folder: Str) {
  sections = "NET\nM: ann@x\nR: bo@x\nF: net/\n\nDOCS\nR: bo@x\nR: ann@x\nF: {folder}/"
  Fs.files["MAINTAINERS"] = sections.into_bytes()
  Fs.files["paths"] = copy "{folder}/a\nnet/a".bytes
}

test "a tie goes to the earlier section's maintainer, whatever the folders are called" {
  give_tie(each("doc", "web"))
  (options, first) =
    each(("", "ann@x"), ("--mail", "To: ann@x"), ("--prefer bo@x --prefer ann@x", "ann@x"))
  expect people_in(print_with(options, ".")) == [first]
}

test "a preference comes before a tie, and an unmarked file has no say in one" {
  give_tie("doc")
  (options, changed) = each(("--prefer bo@x", "."), ("", "doc/a"))
  expect people_in(print_with(options, changed)) == ["bo@x"] and Log.lines.is_empty()
}

test "of three who'd each cover two files, the earliest is picked first" {
  (first, second, third) = each(("a", "b", "c"), ("b", "a", "c"), ("c", "b", "a"))
  sections = """
    A
    M: ann@x
    M: bo@x
    F: {first}
    B
    M: bo@x
    M: cy@x
    F: {second}
    C
    M: cy@x
    M: ann@x
    F: {third}
    """
  Fs.files["MAINTAINERS"] = sections.into_bytes()
  expect people_in(print_with("", "a\nb\nc")) == ["ann@x", "bo@x"]
}
