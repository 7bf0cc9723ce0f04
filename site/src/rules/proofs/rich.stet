// Lemmas on words that are put among others.
part of rich

proof fn is_shown_between(before: [Span], part: [Span], after: [Span]) {
  claim shows(before + part + after, part)

  prove wording(before + part + after) == wording(before) + wording(part) + wording(after)
  prove appears_at(wording(before + part + after), wording(part), wording(before).size)
}

proof fn is_plainly_shown(whole: [Span], part: [Span]) {
  about shows(whole, part)
  claim if part.is_empty() or identical(whole, part) { shows(whole, part) }

  if part.is_empty() or identical(whole, part) {
    prove appears_at(wording(whole), wording(part), 0)
  }
}

proof fn is_shown_within(whole: [Span], middle: [Span], part: [Span]) {
  about shows(whole, middle), shows(middle, part)
  claim if shows(whole, middle) and shows(middle, part) { shows(whole, part) }

  contains_within(wording(whole), wording(middle), wording(part))
}

proof fn contains_within(whole: [u8], middle: [u8], part: [u8]) {
  claim if whole.contains(middle) and middle.contains(part) { whole.contains(part) }

  prove every i in 0..=whole.size {
    every j in 0..=middle.size {
      if appears_at(whole, middle, i) and appears_at(middle, part, j) {
        appears_at(whole, part, i + j)
      }
    }
  }
}
