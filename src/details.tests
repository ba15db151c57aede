import ./samples

fn details_of(folder: Str, name: Str) -> Text {
  atlas = samples.example()
  rows = places.rows(atlas, [], :folder(:everything, folder))
  row = rows.first_where(other => other.name == name) else panic("there's no row {name}")
  report.printable(describe(atlas, row))
}

test "a file's claims are ranked, each with its pattern" {
  expect details_of("drivers/net/", "wifi_pci.c") == """
    drivers/net/wifi_pci.c
    1. WIRELESS (F: drivers/net/wifi_*.c)
       Bo Okafor <bo@example.org>
       Dana Ruiz <dana@example.org>
    2. NETWORKING (F: drivers/net/)
       outranked: Ann Lindqvist

    """
}

test "a file shows what excludes it, and why it's unowned" {
  expect details_of("net/wireless/", "scan.c")
    .ends_with("Excluded from NETWORKING (X: net/wireless/)\n")
  expect details_of("", "README") == "README\nUnowned: claimed by no section\n"
}

test "a folder counts its files by pattern" {
  expect details_of("", "net/") == """
    net/
    Unowned
      excluded from NETWORKING (X: net/radio/): 1 file
    Looked after by
      NETWORKING (F: net/): 3 files
      WIRELESS (F: net/wireless/): 2 files
      BUILD SYSTEM (F: */Makefile): 1 file
    Also claimed by
      NETWORKING (F: net/): 1 file
    Excluded from
      NETWORKING (X: net/wireless/): 2 files
      NETWORKING (X: net/radio/): 1 file

    """
}
