// Lemmas on words that are put among others.
part of rich

proof fn is_shown_between(before: [Span], part: [Span], after: [Span]) {
  claim shows(before + part + after, part)
}

proof fn is_plainly_shown(whole: [Span], part: [Span]) {
  about shows(whole, part)
  claim if part.is_empty() or identical(whole, part) { shows(whole, part) }
}

proof fn is_shown_within(whole: [Span], middle: [Span], part: [Span]) {
  about shows(whole, middle), shows(middle, part)
  claim if shows(whole, middle) and shows(middle, part) { shows(whole, part) }
}
