// What's worth putting right before an essay is handed in.
import ./bibliography { Bibliography }
import ./minus { KeptName }
import ./same_work { are_different_works, fingerprint }
import ./source { Detail, Source }

pub type Problem =
  | unknown_key(Text)
  | missing(key: Text, details: List<Detail>)
  | typed_twice(key: Text, other_key: Text)
  | name_kept(KeptName)

pub fn find_problems(cited: [Text], listed: Bibliography, kept_names: [KeptName]) -> List<Problem> {
  var problems = List<Problem>(), earlier = Map<Text, List<Source>>()
  for key in Set.of(cited) {
    if listed.entry(key) is none { problems.push(:unknown_key(key)) }
  }

  for entry in listed.entries {
    missing = entry.work.source.missing()
    if not missing.is_empty() { problems.push(:missing(entry.key(), missing)) }
    work = entry.work.source
    edit alike = earlier.get_or_insert(fingerprint(work), [])
    if alike.first_where(it => not are_different_works(it, work)) is some(twin) {
      problems.push(:typed_twice(work.key, twin.key))
    }

    alike.push(work)
  }

  problems + kept_names.map(it => Problem.name_kept(it))
}

pub fn Problem.describe(self) -> Text {
  match self {
    :unknown_key(key) => "No source has the key @{key}."
    :missing(key, details) =>
      "@{key} has no {details.map(it => it.label.lower_ascii()).join(" or ")}."
    :typed_twice(key, other_key) => "@{key} may be the same work as @{other_key}."
    :name_kept(KeptName { key, refusal: :looks_like, other_key }) =>
      "-@{key} keeps its name, or it would look like @{other_key}."
    :name_kept(KeptName { key, refusal: :follows, other_key }) =>
      "-@{key} keeps its name after @{other_key}, or its date would seem to be that author’s."
  }
}
