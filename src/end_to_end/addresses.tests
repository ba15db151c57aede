// One address is one person, however the maintainers file or an option writes it.
import ../main { run }
import ../samples { dana_for_ring, legend, ring }

// In the maintainers file

const two_files = "a/1\nb/1"

// These name Ann in this way, and again as `Ann <ann@x>`.
fn sections_with_ann_as(written: Str) -> Text {
  "A\nM: Bo <bo@x>\nM: {written}\nF: a/\n\nB\nM: Ann <ann@x>\nF: b/"
}

const ann_for_both = """
  Ann <ann@x>
    maintains A (F: a/)
    * a/1
    maintains B (F: b/)
    * b/1

  {legend}
  """

test "a line that repeats an address names the person who has it" {
  (options, expected) = each(("--print", ann_for_both), ("--print --mail", "To: Ann <ann@x>\n"))
  sections = sections_with_ann_as(each("ann@x (ann@x)", "Ann <ann@x<mailto:ann@x>>"))
  expect run(options, two_files, sections, two_files).printed_quietly() == expected
}

test "a line's second address is warned of, and is nobody's" {
  (options, is_skipped) = each(("--print", false), ("--print --skip ann@old.x", true))
  outcome = run(options, two_files, sections_with_ann_as("ann@x, ann@old.x"), two_files)
  expect outcome.printed() == ann_for_both
  expect outcome.warned_lines() == [3] and outcome.says("several addresses")
  expect outcome.says("no person or mailing list") == is_skipped
  expect outcome.errors.size == if is_skipped { 2 } else { 1 }
}

test "skipping a line's first address skips its person" {
  sections = sections_with_ann_as("ann@x, ann@old.x")
  expect run("--print --skip ann@x", two_files, sections, two_files).printed() == """
    Bo <bo@x>
      maintains A (F: a/)
      * a/1

    Unowned
      B (F: b/) names only skipped people
        b/1

    {legend}
    """
}

test "a word with an @ in it is an address, even in a name" {
  outcome = run("--print --mail", "a/1", "A\nM: Ann@Work <ann@x>\nF: a/", "a/1")
  expect outcome.printed() == "To: ann@x\n"
  expect outcome.warned_lines() == [2] and outcome.says("several addresses")
  expect outcome.errors.size == 1
}

// In --skip and --prefer

test "an option's address can have a name or brackets" {
  option = each(
    "--skip '<chen@example.org>'",
    "--skip 'Chen Wei <CHEN@example.org>'",
    "--prefer 'Dana Ruiz <dana@example.org>'",
  )
  expect run("--print {option}", ring).printed_quietly() == dana_for_ring
}

test "an unknown address gets one warning, however it's written" {
  option = each("--skip", "--prefer")
  outcome = run("--print {option} zed@x {option} '<ZED@x>' {option} zed@x", ring)
  expect outcome.people() == ["Chen Wei <chen@example.org>"]
  expect outcome.errors.size == 1 and outcome.says("zed@x")
}

test "a value with two addresses changes nothing, and is warned of" {
  (option, value) = each(
    ("--skip", "chen@example.org, dana@example.org"),
    ("--skip", "Chen <chen@example.org> (or zed@x)"),
    ("--prefer", "dana@example.org, chen@example.org"),
  )
  outcome = run("--print {option} '{value}' {option} '{value.upper_ascii()}'", ring)
  expect outcome.people() == ["Chen Wei <chen@example.org>"]
  expect outcome.errors.size == 1 and outcome.says(value)
}
