// Which files the lines of --changed mark, and which lines are refused.
import ../main { Outcome, run }
import ../samples { legend }

const from_the_top = "from the top of the tree"

// The paths that the list names, whether they're owned or not.
fn Outcome.files(self) -> Set<Text> {
  lines = @printed().lines().filter(line => line.starts_with("  * ") or line.starts_with("    "))
  Set.of(lines.map(line => copy line[4..]))
}

// Files

test "a changed file that isn't listed is still covered or reported" {
  list = run("", "./fs/new.c\nNEWS\n", keys: ["q"]).printed()
  expect list.contains("* fs/new.c\n") and list.contains("no section\n    NEWS\n")
}

test "a changed file is reported even if a folder has its name" {
  list = run("", "scripts\nscripts/release.sh\n", keys: ["q"]).printed()
  expect list.contains("* scripts/release.sh\n") and list.contains("    scripts\n")
}

test "a submodule is a file, even if it's given with a final slash" {
  sections = "A\nM: ann@x\nF: vendor/lib/\nB\nM: bo@x\nF: vendor/lib"
  expect run("", each("vendor/lib", "vendor/lib/"), sections, "vendor/lib", keys: ["q"]).printed()
    == "bo@x\n  maintains B (F: vendor/lib)\n  * vendor/lib\n\n{legend}"
}

// Folders

test "a changed folder goes to the reviewer of its files" {
  changed = each("net/wireless/", "net/wireless", "net/wireless\nnet/wireless/scan.c")
  expect run("", changed, keys: ["q"]).printed_quietly() == """
    Bo Okafor <bo@example.org>
      maintains WIRELESS (F: net/wireless/)
      * net/wireless/core.c
      * net/wireless/scan.c

    {legend}
    """
}

test "a dot marks the whole tree, and a blank line nothing" {
  expect run("--print", each(".", "./", ".\n{samples.example_paths}")).printed()
    == run("--print", samples.example_paths).printed()
  expect run("--print", "\n \n\r\n\"\"\n").printed() == ""
}

test "a changed folder has the files that the change adds to it" {
  lines: List<Text> = ["drivers/net/kestrel/", "drivers/net/kestrel/new.c"]
  expect run("", each(lines, lines.reversed()).join("\n"), keys: ["q"]).printed() == """
    Chen Wei <chen@example.org>
      maintains KESTREL ETHERNET (F: drivers/net/kestrel/)
      * drivers/net/kestrel/main.c
      * drivers/net/kestrel/new.c
      * drivers/net/kestrel/ring.c

    Ann Lindqvist <ann@example.org>
      maintains NETWORKING (F: drivers/net/)
      * drivers/net/kestrel/firmware/blob.bin

    {legend}
    """
}

test "a path with a final slash isn't a file that a folder replaced" {
  expect run("", "scripts/\nscripts/release.sh", keys: ["q"]).printed() == """
    Grace Oduya <grace@example.org>
      maintains BUILD SYSTEM (F: scripts/)
      * scripts/release.sh

    {legend}
    """
}

test "a changed folder with no files is refused" {
  changed = "net/socket.c\nnet/mesh/\n"
  outcome = each(run("", changed), run("", changed, keys: ["q"]))
  expect outcome.is_refused("net/mesh/") and outcome.says("list its files")
}

test "a new folder is accepted along with a file of its own" {
  expect run("", "net/socket.c\nnet/mesh/\nnet/mesh/route.c", keys: ["q"]).printed() == """
    Ann Lindqvist <ann@example.org>
      maintains NETWORKING (F: net/)
      * net/mesh/route.c
      * net/socket.c

    {legend}
    """
}

test "each of the example's folders gives the list that its files do" {
  listed = samples.example_paths.lines()
  names = listed[each(0..listed.size)].split('/').list()
  path = names[..each(1..=names.size)].join("/")
  files = listed.filter(other => other == path or other.starts_with("{path}/"))
  expect run("--print", each("{path}", "./{path}/")).printed_quietly()
    == run("--print", files.join("\n")).printed_quietly()
}

// Several lists

test "a second --changed adds to the first" {
  (first, second) =
    each(("net/socket.c", "net/wireless/scan.c\n"), ("net/wireless/scan.c\n", "net/socket.c"))
  expect run("--print", first, lists: [second]).printed_quietly() == """
    Ann Lindqvist <ann@example.org>
      maintains NETWORKING (F: net/)
      * net/socket.c

    Bo Okafor <bo@example.org>
      maintains WIRELESS (F: net/wireless/)
      * net/wireless/scan.c

    {legend}
    """
}

test "a folder in one list has the file that another list adds" {
  expect run("--print", "net/wireless/", lists: ["net/wireless/new.c"]).printed_quietly() == """
    Bo Okafor <bo@example.org>
      maintains WIRELESS (F: net/wireless/)
      * net/wireless/core.c
      * net/wireless/new.c
      * net/wireless/scan.c

    {legend}
    """
}

test "the run is refused if any of its lists is" {
  (refused, words) = each(("nowhere/", "nowhere/"), ("net/a.c\x00", "NUL"))
  (first, second) = each((refused, "net/socket.c"), ("net/socket.c", refused))
  expect run("--print", first, lists: [second]).is_refused(words)
}

// Paths that leave the tree

test "a changed path that leaves its folder is refused, and is named" {
  line = each("net/../fs/open.c", "../net/socket.c", `"../net/socket.c"`, "..", "/net/socket.c")
  outcome = run(each("", "--print"), "net/socket.c\n{line}", keys: ["q"])
  expect outcome.is_refused(line) and outcome.says(from_the_top) and outcome.errors.size == 1
}

test "two dots inside a name are part of it" {
  expect run("--print", "net/a..b.c").printed() == """
    Ann Lindqvist <ann@example.org>
      maintains NETWORKING (F: net/)
      * net/a..b.c

    {legend}
    """
}

// The parts of a path between its slashes, with how git's quoting could write them.
table Step | text: Str | quoted: Str {
  into     | "a"       | "a"
  dotted   | "a..b"    | "a..b"
  dots     | "..."     | `.\056.`
  hidden   | "..a"     | "..a"
  stay     | "."       | `\056`
  up       | ".."      | `\056\056`
  nothing  | ""        | ""
}

type Steps = List<Step> where it.size <= 4

test "a changed path is refused unless it only goes down from the top, and then marks its file" (
  steps: Steps,
) {
  path = steps.map(step => "{step.text}/").join("") + "new"
  quoted = steps.map(step => step.quoted + `\057`).join("") + "new"
  line = each(path, "\"{path}\"", "\"{quoted}\"")
  outcome = each(run("--print", line, lists: ["README"]), run("--print", "README", lists: [line]))
  if steps.first() == :nothing or steps.has(:up) {
    expect outcome.is_refused(from_the_top)
    return
  }

  folders = steps.filter(step => step is not :stay and step is not :nothing)
  expect outcome.files().has(folders.map(step => "{step.text}/").join("") + "new")
}

// Drawn trees and changes, against a model

// `a.c` sorts between the file `a` and the folder `a/`.
table Name | text: Str {
  a        | "a"
  longer   | "a.c"
}

type Names = List<Name> where it.size <= 3
data DrawnPath { names: Names, has_final_slash: Bool }
type DrawnPaths = List<DrawnPath> where it.size <= 6
type DrawnLists = List<DrawnPaths> where it.size <= 3

fn join_names(names: [Name]) -> Text { names.map(name => name.text).join("/") }

fn listing_of(paths: [DrawnPath]) -> Text {
  paths
    .map(path => {
      "."
        + path.names.map(name => "/{name.text}").join("")
        + if path.has_final_slash { "/" } else { "" }
    })
    .join("\n")
}

fn model_below(files: [Names], folder: [Name]) -> List<Names> {
  files.filter(file => file.size > folder.size and file[..folder.size] == folder)
}

// Returns the tree's files. The deepest changes are settled first, since those above depend on
// them.
fn model_tree(listed: [Names], changed: [DrawnPath]) -> List<Names> {
  var files = listed.filter(names => not names.is_empty() and model_below(listed, names).is_empty())
  var given = List<Names>()
  for change in changed.sorted_by(other => -other.names.size) {
    below = model_below(files, change.names)
    is_file = if change.has_final_slash {
      below.is_empty() and files.has(change.names)
    } else {
      not change.names.is_empty() and below.all(file => given.has(file))
    }

    if is_file {
      files.push(change.names)
      given.push(change.names)
    }
  }

  files
}

fn model_marks(files: [Names], change: DrawnPath) -> List<Names> {
  below = model_below(files, change.names)
  own = files.filter(file => file == change.names)
  if own.is_empty() or (change.has_final_slash and not below.is_empty()) { below } else { own }
}

const drawn_sections = "A\nM: ann@x\nF: a/\nX: a/a/\nB\nM: bo@x\nF: */a/"

fn run_on_drawn(listed: [DrawnPath], lists: [Text]) -> Outcome {
  run("--print", "", drawn_sections, listing_of(listed), inputs: "paths MAINTAINERS", lists: lists)
}

test "changed paths mark what a model does, and give the list of just those files" (
  listed: DrawnPaths,
  drawn: DrawnPaths,
) {
  files = model_tree(listed.map(path => path.names), drawn)
  changed =
    drawn.filter(path => not path.has_final_slash or not model_marks(files, path).is_empty())
  if changed.size < drawn.size {
    expect run_on_drawn(listed, [listing_of(drawn)]).is_refused("list its files")
  }

  // A dot adds no file, so it shows what the other lines made of the tree.
  whole_tree = run_on_drawn(listed, [listing_of(changed), "."])
  expect whole_tree.files() == Set.of(files.map(names => join_names(names)))

  marked = changed.flat_map(path => model_marks(files, path)).map(names => join_names(names))
  outcome = run_on_drawn(listed, [listing_of(changed)])
  expect outcome.files() == Set.of(marked)
  expect outcome == run_on_drawn(listed, [marked.join("\n")])
  expect outcome == run_on_drawn(listed, [listing_of(changed.reversed())])
}

test "no list loses a file, and several give what their lines would in one" (
  listed: DrawnPaths,
  lists: DrawnLists,
) {
  changed = lists.flat_map(list => list)
  files = model_tree(listed.map(path => path.names), changed)
  (start, end) = each(("", ""), ("\u{feff}", "\r\n"))
  outcome = run_on_drawn(listed, lists.map(list => "{start}{listing_of(list)}{end}"))
  expect outcome == run_on_drawn(listed, [listing_of(changed)])
  if changed.any(path => path.has_final_slash and model_marks(files, path).is_empty()) {
    expect outcome.is_refused("list its files")
    return
  }

  named = outcome.files()
  expect changed.flat_map(path => model_marks(files, path)).all(file => named.has(join_names(file)))
}
