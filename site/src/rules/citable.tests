expect [1, 26, 27, 53].map(year_letters) == ["a", "z", "aa", "ba"]

test "a title is shortened to its first whole phrase" {
  expect shortened("The Double Helix: A Personal Account") == "Double Helix"
  expect shortened("On the Origin of Species") == "On the Origin of Species"
  expect shortened("Genetical Implications of the Structure of DNA") == "Genetical Implications"
  expect shortened("The Structure of Some Crystals as Indicated by X-rays")
    == "Structure of Some Crystals"
  expect shortened("Reading “Ode to a Nightingale” Aloud") == "Reading “Ode to a Nightingale” Aloud"
  expect shortened("The") == "The"
}
