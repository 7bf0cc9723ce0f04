import ./fixtures { authors }

expect initials("Jean-Paul Charles") == "J.-P. C."
expect initials("E\u{301}mile") == "É."
expect initials("J.-P.") == "J.-P."
expect initials("émile R.R.") == "É. R. R."

test "et al. stands for two or more authors" {
  expect short_names(authors("Ng, Al; Ito, Bo"), given: :initials) == "A. Ng and Ito"
  expect short_names(authors("Ng; Ito; Roy")) == "Ng et al."
  expect short_names(authors("Ng; Ito; Roy"), shown: 2) == "Ng, Ito, and Roy"
  expect short_names(authors("Ng; Ito; Roy; Fox"), shown: 2) == "Ng, Ito, et al."
}
