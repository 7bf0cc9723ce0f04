test "plain digits get their ordinal" {
  ordinal = each(
    "1st",
    "2nd",
    "3rd",
    "4th",
    "10th",
    "11th",
    "12th",
    "13th",
    "21st",
    "22nd",
    "23rd",
    "101st",
    "111th",
    "100000000000000000002nd",
  )
  expect printed_edition(ordinal[..ordinal.size - 2]) == "{ordinal} ed."
}

test "a last word for edition is dropped, and no other" {
  ending = each("", " edition", " ed.", " ed", " Edition", " ED.")
  expect printed_edition("2{ending}") == "2nd ed."
  expect printed_edition("11th{ending}") == "11th ed."
  expect printed_edition("Revised{ending}") == "Revised ed."
  expect printed_edition("2 revised{ending}") == "2 revised ed."
}

// These are the limits that README.md gives.
expect printed_edition("Second") == "Second ed."
expect printed_edition("2. Aufl.") == "2. Aufl. ed."
expect printed_edition("2nd edn") == "2nd edn ed."

test "only a blank edition prints nothing, and what's printed can be typed back in" (typed: Text) {
  printed = printed_edition(typed)
  expect printed.is_empty() == typed.is_blank()
  expect printed_edition(printed) == printed
}
