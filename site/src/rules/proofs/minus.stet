// Why sources are still told apart once some have lost their names.
part of minus

// Each look that the entry has in author-date is among `looks`.
spec fn has_only(looks: Set<Text>, entry: Entry, cited: [Mention]) -> Bool {
  opaque
  are_looks_taken(:author_date, entry, cited, looks)
    and looks.has(entry.first.look)
    and looks.has(entry.later.look)
    and looks.has(entry.looked_up.look)
    and if entry.may_go_unnamed {
      looks.has(look(plain(entry.work.cited_date()))) and looks.has(look(plain(entry.work.date())))
    }
}

spec fn shares_no_look(own: Int, looks: [Set<Text>]) -> Bool {
  every at, others in looks {
    at == own or every seen in looks[own] { not others.has(seen) }
  }
}

spec fn are_apart(a: Entry, b: Entry, cited: [Mention]) -> Bool {
  opaque
  are_cited_apart(:author_date, a, b, cited)
}

proof fn each_pair_is_apart(entries: [Entry], cited: [Mention]) {
  claim are_all_cited_apart(:author_date, entries, cited) == every j in 0..entries.size {
    every i in 0..j { are_apart(entries[i], entries[j], cited) }
  }
}

proof fn apart_if_no_look_is_shared(
  a: Entry,
  of_a: Set<Text>,
  b: Entry,
  of_b: Set<Text>,
  cited: [Mention],
) {
  require has_only(of_a, a, cited) and has_only(of_b, b, cited)
  claim if (every seen in of_a { not of_b.has(seen) })
      or (every seen in of_b { not of_a.has(seen) }) {
    are_apart(a, b, cited) and is_dated_apart(a, b) and is_dated_apart(b, a)
  }
}

proof fn all_stay_apart(before: [Entry], after: [Entry], cited: [Mention], looks: [Set<Text>]) {
  require before.size == after.size == looks.size
    and are_all_cited_apart(:author_date, before, cited)
  require every at, entry in after {
    has_only(looks[at], entry, cited)
      and ((identical(entry, before[at]) and not entry.may_go_unnamed) or shares_no_look(at, looks))
  }

  claim are_all_cited_apart(:author_date, after, cited)
  claim are_all_dated_apart(after)

  each_pair_is_apart(before, cited)
  prove every j in 0..after.size {
    every i in 0..j {
      are_apart(after[i], after[j], cited)
        and is_dated_apart(after[i], after[j])
        and is_dated_apart(after[j], after[i])
    }
  } by {
    apart_if_no_look_is_shared(after[i], looks[i], after[j], looks[j], cited)
  }

  each_pair_is_apart(after, cited)
}
