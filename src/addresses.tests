test quoted_if_needed {
  "Ann O'Neil-Lee" => "Ann O'Neil-Lee"
  "Émile Żak"      => "Émile Żak"
  "Doe, Jane"      => `"Doe, Jane"`
  `"J. R. Hale"`   => `"J. R. Hale"`
  `"Ann"`          => `"Ann"`
  `"A \"B\" \\"`   => `"A \"B\" \\"`
  `Ann "Red" Lee`  => `"Ann \"Red\" Lee"`
  `"Ann" and "Bo"` => `"\"Ann\" and \"Bo\""`
  `"Ann\"`         => `"\"Ann\\\""`
  `"Ann`           => `"\"Ann"`
  `A\B`            => `"A\\B"`
}

test "each of the special characters is quoted, and no other" {
  char = Char(u8(each(0x21..0x7f)))
  expect quoted_if_needed("a{char}b").starts_with(`"`) == `()<>[]:;@\,."`.contains("{char}")
}

test "an address is kept as it's written" {
  address = each("Ann@X", "o'neil+net%a@lists.x-y.org", "a..b@x", "zoë@bücher.de", "a@[10.0.0.1]")
  expect for_header("", address) == address and for_header("A.", address) == "\"A.\" <{address}>"
}

test "what mail couldn't read as one address isn't written" {
  address = each(
    "ann",
    "ann@",
    "@x",
    "a@b@x",
    "[a@x]",
    "a@[x",
    "a@[]",
    `a@x\`,
    `a\@x`,
    "a@x.",
    "//x/a@x",
    "a@x?subject=b",
    "a\x1b@x",
    "a\r@x",
    "a@x\u{a0}",
  )
  expect for_header("Ann", address) is none
}
