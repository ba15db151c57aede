// Who reviews a file once someone is skipped, by --skip or by x.
import ../main { run }
import ../samples { dana_for_ring, example_list, legend, ring }

test "a skipped person's file goes to their colleague" {
  expect run("--print --skip CHEN@example.org", ring).printed_quietly() == dana_for_ring
}

test "with no colleague left, a file goes to the next claim that names someone" {
  expect run("--print --skip CHEN@example.org --skip dana@example.org", ring).printed() == """
    Ann Lindqvist <ann@example.org>
      maintains NETWORKING (F: drivers/net/)
      * {ring}

    {legend}
    """
}

test "a file with nobody left is unowned, and an exclusion still holds" {
  options = "--print --skip bo@example.org --skip dana@example.org"
  expect run(options, "net/wireless/scan.c").printed() == """
    Unowned
      WIRELESS (F: net/wireless/) names only skipped people
        net/wireless/scan.c

    """
}

test "only an address that the maintainers file doesn't have is warned of" {
  outcome = run("--print --skip zed@example.org --skip NET@lists.example.org")
  expect outcome.printed() == example_list
  expect outcome.errors.size == 1 and outcome.says("zed@example.org")
}

test "x brings back someone whom --skip left out" {
  expect run("--skip dana@example.org", keys: ["3jjjx", "q"]).printed() == example_list
}

test "a mailing list that has a person's address is skipped and brought back with them" {
  sections = "A\nM: Ann <ann@x>\nF: a/\n\nB\nM: Bo <bo@x>\nL: ANN@x\nF: b/"
  (options, headers) =
    each(("--mail", "To: Bo <bo@x>\n"), ("--mail --skip ann@x", "To: Bo <bo@x>\nCc: ANN@x\n"))
  expect run(options, "b/1", sections, "a/1\nb/1", keys: ["3", "x", "q"]).printed() == headers
}
