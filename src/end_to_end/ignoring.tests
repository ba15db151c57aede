// What --ignore leaves out.
import ../main { run }
import ../samples { legend, ring }

test "ignoring a catch-all section shows what's unowned without it" {
  (option, is_ignored) = each(("", false), ("--ignore 'the rest'", true))
  sections = "THE REST\nM: lee@example.org\nF: *\nF: */"
  list = run(option, maintainers: sections, keys: ["q"]).printed()
  expect list.contains("Unowned") == is_ignored and list.contains("lee@") != is_ignored
}

test "a title that no section has can't be ignored" {
  expect run("--ignore 'THE RSET'").is_refused("THE RSET")
}

test "an ignored section's addresses are still known, and another's exclusion still holds" {
  ignores = "--ignore 'kestrel ethernet' --ignore WIRELESS"
  skips = "--skip wireless@lists.example.org --skip chen@example.org"
  expect run("--print {ignores} {skips}", "{ring}\nnet/wireless/scan.c").printed_quietly() == """
    Ann Lindqvist <ann@example.org>
      maintains NETWORKING (F: drivers/net/)
      * {ring}

    Unowned
      excluded from NETWORKING (X: net/wireless/)
        net/wireless/scan.c

    {legend}
    """
}
