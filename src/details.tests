import ./line { printable }
import ./samples

fn details_of(folder: Str, name: Str) -> Text {
  atlas = samples.example()
  rows = places.rows(atlas, [], :folder(:everything, folder))
  row = rows.first_where(other => other.name == name) else panic("there's no row {name}")
  printable(describe(atlas, row))
}

test "a file's claims are ranked, each with its pattern" {
  expect details_of("drivers/net/", "wifi_pci.c") == """
    drivers/net/wifi_pci.c
    1. WIRELESS (F: drivers/net/wifi_*.c)
       Bo Okafor <bo@example.org>
       Dana Ruiz <dana@example.org>
    2. NETWORKING (F: drivers/net/)
       outranked: Ann Lindqvist

    """
}

test "a file shows what excludes it, and why it's unowned" {
  expect details_of("net/wireless/", "scan.c")
    .ends_with("Excluded from NETWORKING (X: net/wireless/)\n")
  expect details_of("", "README") == "README\nUnowned: claimed by no section\n"
}

test "a folder counts its files by pattern" {
  expect details_of("", "net/") == """
    net/
    Unowned
      excluded from NETWORKING (X: net/radio/): 1 file
    Looked after by
      NETWORKING (F: net/): 3 files
      WIRELESS (F: net/wireless/): 2 files
      BUILD SYSTEM (F: */Makefile): 1 file
    Also claimed by
      NETWORKING (F: net/): 1 file
    Excluded from
      NETWORKING (X: net/wireless/): 2 files
      NETWORKING (X: net/radio/): 1 file

    """
}

test "the ranks on the screen agree with a model" (sections: List<samples.SmallSection>) {
  atlas = samples.small_atlas(sections)
  for file: FileId, path in atlas.tree.paths {
    claims = samples.model_claims(sections, path)
    expected = claims.map(((at, glob)) => {
      place = 1 + claims.count(((_, other)) => other.rank > glob.rank)
      "{place}. {samples.small_title(at)} (F: {glob.text})"
    })

    shown = describe_file(atlas, file).filter(line => line.tone is :pattern)
    expect shown.map(line => line.text) == expected
  }
}

test "skipped people and mailing lists stay, and are shown as skipped" {
  sections = "A\nM: ann@x\nF: a/b\nB\nM: bo@x\nR: cy@x\nL: dev@x\nF: a/\nC\nM: bo@x\nR: di@x\nF: */"
  atlas = samples.atlas_of(sections, "a/b", skipped: "ann@x bo@x dev@x")
  expect printable(describe_file(atlas, samples.files(atlas, "a/b")[0])) == """
    a/b
    1. A (F: a/b)
       ann@x (skipped)
    2. B (F: a/)
       bo@x (skipped)
       cy@x
    3. C (F: */)
       outranked: bo@x (skipped), di@x

    """
  expect printable(describe_subsystem(atlas, SectionId.at(atlas.roster.sections, 1)))
    .starts_with("B\nM: bo@x (skipped)\nR: cy@x\nL: dev@x (skipped)\n")
}
