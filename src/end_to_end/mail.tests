// The headers that --mail and m print, and the files that are named for having no reviewer in To.
import ../main { Outcome, run }
import ../samples { example_headers, example_list, ring }

const scan = "net/wireless/scan.c"
const three_files = "a/x\nb/x\nc/x"

fn Outcome.unreached(self) -> List<Text> {
  @errors.filter_map(line => copy line.strip_prefix("whoreviews: warning: nobody in To reviews "))
}

test "--mail prints the headers, and names the file that has no reviewer" {
  outcome = run("--print --mail")
  expect outcome.printed() == example_headers
  expect outcome.unreached() == ["drivers/block/floppy.c"] and outcome.errors.size == 1
}

test "a path that's named on standard error is whole, and takes one line" {
  long = "é ".repeat(600)
  outcome = run("--print --mail", "{long}x\n" + `"a\nb"`)
  expect outcome.printed() == "" and outcome.unreached() == [`a\x0ab`, "{long}x"]
}

test "Cc moves to To if that would be empty" {
  outcome = run("--print --mail --skip bo@example.org --skip dana@example.org", scan)
  expect outcome.printed() == "To: wireless@lists.example.org\n"
  expect outcome.unreached() == [scan] and outcome.errors.size == 1
}

test "names are quoted, and no address comes twice" {
  sections = """
    A
    M: Doe, Jane <jane@x.org>
    L: dev@x.org (moderated for non-subscribers)
    F: a/

    B
    M: "J. R. Hale" <hale@x.org>
    L: DEV@x.org
    L: Jane@x.org
    F: b/

    C
    M: Cy
    F: c/
    """
  outcome = run("--print --mail", three_files, sections, three_files)
  expect outcome.printed() == """
    To: "Doe, Jane" <jane@x.org>,
        "J. R. Hale" <hale@x.org>
    Cc: dev@x.org

    """
  expect outcome.warned_lines() == [13] and outcome.unreached() == ["c/x"]
  expect outcome.errors.size == 2
}

// Mergers

test "a skipped maintainer's file is merged by the next claim's" {
  expect run("--print --mail --skip CHEN@example.org", ring).printed() == """
    To: Dana Ruiz <dana@example.org>
    Cc: Ann Lindqvist <ann@example.org>,
        net@lists.example.org

    """
}

test "a merger who's in To isn't copied" {
  expect run("--print --mail --skip CHEN@example.org --skip dana@example.org", ring).printed()
    == "To: Ann Lindqvist <ann@example.org>\nCc: net@lists.example.org\n"
}

test "a section that excludes a file gives it no merger and no mailing list" {
  expect run("--print --mail --skip bo@example.org", scan).printed_quietly()
    == "To: Dana Ruiz <dana@example.org>\nCc: wireless@lists.example.org\n"
}

test "Cc has no merger to spare" {
  sections = """
    A
    M: Al <al@x.org>
    M: Bea <bea@x.org>
    R: Rae <rae@x.org>
    F: a/
    B
    M: Bea <bea@x.org>
    R: Rae <rae@x.org>
    F: b/
    C
    M: Cy <cy@x.org>
    R: Rae <rae@x.org>
    F: c/
    """
  expect run("--print --mail", three_files, sections, three_files).printed()
    == "To: Rae <rae@x.org>\nCc: Bea <bea@x.org>,\n    Cy <cy@x.org>\n"
}

// Mailing lists

test "an outranked section gives its mailing list" {
  (skip, is_zed_skipped) = each(("", false), ("--skip zed@example.org", true))
  outcome = run("--print --mail {skip}", "drivers/net/wifi_pci.c")
  expect outcome.printed() == """
    To: Bo Okafor <bo@example.org>
    Cc: net@lists.example.org,
        wireless@lists.example.org

    """
  expect outcome.says("zed@example.org") == is_zed_skipped and outcome.unreached().is_empty()
}

test "a mailing list is left out if it's skipped, or its section is ignored" {
  option = each("--ignore NETWORKING", "--skip net@lists.example.org")
  expect run("--print --mail {option}", "drivers/net/wifi_pci.c").printed_quietly()
    == "To: Bo Okafor <bo@example.org>\nCc: wireless@lists.example.org\n"
}

// Keys

test "the headers follow the marks made on the screen" {
  outcome = run("--mail", "fs/open.c", keys: ["cujjjjjjjj ", "q"])
  expect outcome.printed() == "To: Femi Adler <femi@example.org>\nCc: fs@lists.example.org\n"
  expect outcome.unreached() == ["README"]
}

test "what's printed follows x and m" {
  outcome = run("", keys: ["3jjjxm63x", "q"])
  expect outcome.printed() == example_headers and outcome.unreached() == ["drivers/block/floppy.c"]
}

test "m brings back the list, and then no file is named on standard error" {
  expect run("--mail", keys: ["m", "q"]).printed_quietly() == example_list
}
