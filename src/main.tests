// `run` runs the real main on a fake machine. This file tests how a run ends, and end_to_end/ has
// a file for each other subject.
import shlex
import sockets { FakeSignals }
import system { FakeDisk, FakeEnv, FakeLog, FakeStdin, FakeStdout }
import unix { FakeTerminal }
import ./samples { example_list, legend }

pub data Outcome {
  code: u8,
  has_opened_screen: Bool,
  output: Text,  // What's on standard output after the screen, if there was one.
  errors: List<Text>,
  exit_signal: unix.SignalKind?,
}

pub type Mishap = sigterm | full_disk

// The files `paths`, `MAINTAINERS` and `changed` are the example's, unless they're given here.
// There's only a terminal if there are keys to press.
pub fn run(
  options: Str,  // These are split as a shell would.
  changed: [u8] = samples.example_changes,
  maintainers: [u8] = samples.example_maintainers,
  paths: [u8] = samples.example_paths,
  keys: [Str] = [],  // Each group is typed a simulated second after the one before.
  inputs: Str = "paths MAINTAINERS --changed changed",
  lists: [Text] = [],  // Each is given as one more --changed.
  piped: [u8] = [],
  mishap: Mishap? = none,
) -> Outcome {
  var arguments = shlex.split("{inputs} {options}") else panic("a quote is never closed")
  var disk = FakeDisk.new()
  disk.files["paths"] = paths
  disk.files["MAINTAINERS"] = maintainers
  disk.files["changed"] = changed
  for at, list in lists {
    disk.files["list{at}"] = copy list.bytes
    arguments.extend(["--changed", "list{at}"])
  }

  has_terminal = not keys.is_empty()
  if has_terminal { run_as_written() }  // If a key were lost, the program would rightly wait.

  with Env = FakeEnv { arguments },
      Fs, Disk = take disk,
      Log = FakeLog.new(),
      Signals = FakeSignals.new(),
      Stdin = FakeStdin { input: piped, stays_open: has_terminal },
      Stdout, Console = FakeStdout.new(),
      Terminal = FakeTerminal { attached: has_terminal } {
    for at, group in keys { Stdin.after(1s * (at + 1), group) }
    if mishap == :sigterm { Signals.after(1s * (keys.size + 1), :term) }
    if mishap == :full_disk { Stdout.write_unbuffered.answer_next(:failed(:full)) }

    code = main()
    expect Terminal.mode is :normal
    written = Stdout.out.utf8_lossy()
    (_, after_screen) = written.cut_text(leave_screen)
    has_opened_screen = after_screen is not none
    if code == 0 {
      expect has_opened_screen == (has_terminal and not options.contains("--print"))
    }

    Outcome {
      code,
      has_opened_screen,
      output: after_screen else written,
      errors: Log.lines,
      exit_signal: Signals.exit_signal,
    }
  }
}

const leave_screen = "\x1b[?1049l"

// Returns the output of a run that has to have succeeded.
pub fn Outcome.printed(self) -> Text {
  expect @code == 0
  @output
}

// This is `printed`, for a run that has to have given no warning either.
pub fn Outcome.printed_quietly(self) -> Text {
  expect @errors == []
  @printed()
}

// The lines of the output that have an address.
pub fn Outcome.people(self) -> List<Text> {
  @printed().lines().filter(line => line.has('@')).map(line => copy line)
}

pub fn Outcome.says(self, words: Str) -> Bool { @errors.any(line => line.contains(words)) }

// The lines of the maintainers file that were warned of.
pub fn Outcome.warned_lines(self) -> List<Int> {
  @errors.filter_map(
    line => (try line.cut_text("warning: MAINTAINERS, line ").1).cut(':').0.to_int()
  )
}

pub fn Outcome.is_refused(self, words: Str) -> Bool {
  @code == 2 and not @has_opened_screen and @output.is_empty() and @says(words)
}

test "q puts the terminal back, and then prints the list" {
  outcome = run("", "net/socket.c\n", keys: ["q"])
  expect outcome.has_opened_screen
  expect outcome.printed()
    .contains("<ann@example.org>\n  maintains NETWORKING (F: net/)\n  * net/socket.c\n")
}

test "what's printed follows the marks made on the screen" {
  list = run("", "net/socket.c\n", keys: ["cjj\rjj q"]).printed()
  expect list.contains("* fs/inode.c\n") and not list.contains("Ann")
}

test "a folder that's marked inside a subsystem prints just the files that it has there" {
  expect run("", changed: "", keys: ["2jjj\r q"]).printed() == """
    Chen Wei <chen@example.org>
      maintains KESTREL ETHERNET (F: drivers/net/kestrel/)
      * drivers/net/kestrel/main.c
      * drivers/net/kestrel/ring.c

    {legend}
    """
}

test "--print needs no terminal, and prints what q would" {
  expect each(run("--print"), run("", keys: ["q"])).printed_quietly() == example_list
}

test "--print prints nothing if nothing has changed" {
  expect run(each("--print", "--print --mail"), changed: "").printed_quietly() == ""
}

test "--print prints nothing if an input is refused" {
  expect run(each("--print", "--print --mail"), "net/mesh/\n").is_refused("list its files")
}

test "Ctrl-C isn't a success, and prints no list" {
  outcome = run("", keys: ["\x03"])
  expect outcome.code == 130 and outcome.has_opened_screen and not outcome.output.contains("Ann")
}

test "the terminal is put back after SIGTERM" {
  expect run("", keys: ["j"], mishap: :sigterm).exit_signal == :term
}

test "it says so if there's no terminal" {
  outcome = run("")
  expect outcome.code == 1 and outcome.says("can't use the terminal")
}

test "it says so if the list can't be printed" {
  outcome = run("--print", mishap: :full_disk)
  expect outcome.code == 1 and outcome.says("can't print the list")
}
