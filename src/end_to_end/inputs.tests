// Which inputs are read, and which are refused.
import ../main { run }
import ../samples

fn latin1(text: Str) -> List<u8> { text.char_list().map(char => u8(Int(char))) }

test "a missing file is named" {
  inputs = each("gone MAINTAINERS", "paths gone", "paths MAINTAINERS --changed gone")
  expect run("", inputs: inputs).is_refused("gone")
}

test "swapping the operands is noticed" {
  expect run("", inputs: "MAINTAINERS paths").is_refused("isn't a maintainers file")
}

test "a malformed pattern is refused by its line" {
  expect run("", maintainers: "A\nF: [[:no:]]")
    .is_refused("line 2: this pattern's wildcards are malformed")
}

test "standard input can't be both lists" {
  expect run("", inputs: "- MAINTAINERS -c -").is_refused("only one of")
}

test "standard input can be one of several lists, but not two" {
  (inputs, is_accepted) = each(
    ("paths MAINTAINERS -c - -c changed", true),
    ("paths MAINTAINERS -c - -c -", false),
    ("paths MAINTAINERS -c - -c changed -c -", false),
    ("- MAINTAINERS -c - -c changed", false),
  )
  outcome = run("--print", "net/socket.c\n", inputs: inputs, piped: "fs/open.c\n")
  if not is_accepted {
    expect outcome.is_refused("only one of")
    return
  }

  expect outcome.people().size == 2 and outcome.errors == []
}

test "a list of paths with NUL bytes is refused, and its input is named" {
  utf16 = "\u{feff}net/socket.c\nnet/wireless/scan.c\n".char_list()
    .flat_map(char => { copy u16(Int(char)).le_bytes()[..] })

  listing = each(copy "net/socket.c\x00net/wireless/scan.c\x00".bytes, utf16)
  (outcome, name) = each(
    (run("", paths: listing, keys: ["q"]), "paths (PATHS)"),
    (run("", changed: listing, keys: ["q"]), "changed (--changed)"),
    (run("", inputs: "- MAINTAINERS -c changed", piped: listing), "standard input (PATHS)"),
    (run("", inputs: "paths MAINTAINERS -c -", piped: listing), "standard input (--changed)"),
  )
  expect outcome.is_refused(name) and outcome.says("one path on each line, in UTF-8")
}

test "either list is refused for its bytes exactly if one is NUL" (
  bytes: List<u8>,
  is_changed: Bool,
) {
  (outcome, input) = if is_changed {
    (run("", changed: bytes, keys: ["q"]), "changed (--changed)")
  } else {
    (run("", changed: "net/socket.c\n", paths: bytes, keys: ["q"]), "paths (PATHS)")
  }

  refusal = "whoreviews: {input} has a NUL byte: give one path on each line, in UTF-8"
  expect outcome.errors.has(refusal) == bytes.has(0)
  if bytes.has(0)
      or outcome.says("list its files")
      or (is_changed and outcome.says("from the top of the tree")) {
    expect outcome.is_refused("whoreviews: ")
  } else {
    expect outcome.code == 0 and outcome.has_opened_screen
  }
}

test "a pattern that isn't UTF-8 claims and excludes just the paths that have its bytes" {
  sections = latin1("ALL\nM: lee\nF: */\nX: café/\nCAFE\nM: ann\nF: café/*.c")
  list = run("", latin1("café/a.c\ncafé/b.h\ncafè/c.c"), sections, keys: ["q"]).printed()
  expect list.contains("lee\n  maintains ALL (F: */)\n  * caf�/c.c\n\n")
  expect list.contains("ann\n  maintains CAFE (F: caf�/*.c)\n  * caf�/a.c\n\n")
  expect list.contains("Unowned\n  excluded from ALL (X: caf�/)\n    caf�/b.h\n\n")
}

test "a path with a newline is printed on one line" {
  path = `"a\nb.c"`
  expect run("", path, "A\nM: Ann <ann@x.org>\nF: *", path, keys: ["q"]).printed()
    == "Ann <ann@x.org>\n  maintains A (F: *)\n  * a�b.c\n\n{samples.legend}"
}

test "the tree's list and the patterns may have two dots or a first slash" {
  expect run("--print", ".", "A\nM: ann@x\nF: ../\nF: /b/", "../a\n/b/c").printed() == """
    ann@x
      maintains A (F: ../)
      * ../a
      maintains A (F: /b/)
      * b/c

    {samples.legend}
    """
}
