test "punctuation goes inside a quotation, and is never doubled" {
  expect plain(joined(", ", [quoted(upright("Tides")), [], upright("12")])) == "“Tides,” 12"
  expect plain(joined(". ", [upright("Ng, A."), quoted(upright("Why?")), upright("Faber")]))
    == "Ng, A. “Why?” Faber"
  expect plain(joined("; ", [quoted(upright("On “Tides”")), upright("Ng")])) == "“On ‘Tides’”; Ng"
}
