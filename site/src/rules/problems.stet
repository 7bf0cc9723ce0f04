// What's worth putting right before an essay is handed in.
import ./bibliography { Bibliography }
import ./label { look }
import ./source { Detail, Source }

pub type Problem =
  | unknown_key(Text)
  | missing(key: Text, details: List<Detail>)
  | typed_twice(key: Text, other_key: Text)

pub fn find_problems(cited: [Text], listed: Bibliography) -> List<Problem> {
  var problems = List<Problem>(), first_keys = Map<Text, Text>()
  for key in Set.of(cited) {
    if listed.entry(key) is none { problems.push(:unknown_key(key)) }
  }

  for entry in listed.entries {
    missing = entry.work.source.missing()
    if not missing.is_empty() { problems.push(:missing(entry.key(), missing)) }
    first_key = first_keys.get_or_insert(fingerprint(entry.work.source), entry.key())
    if first_key != entry.key() { problems.push(:typed_twice(entry.key(), first_key)) }
  }

  problems
}

// Two sources with the same fingerprint are probably one work. Only the writer can know for sure.
pub fn fingerprint(work: Source) -> Text {
  authors = work.authors.map(it => it.family).join("")
  [authors, work.get(:title), work.get(:year)].map(it => look(it)).join("/")
}

pub fn Problem.describe(self) -> Text {
  match self {
    :unknown_key(key) => "No source has the key @{key}."
    :missing(key, details) =>
      "@{key} has no {details.map(it => it.label.lower_ascii()).join(" or ")}."
    :typed_twice(key, other_key) => "@{key} may be the same work as @{other_key}."
  }
}
