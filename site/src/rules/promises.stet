// The brief's three rules, proved of the finished paper for any essay, style and library. They
// begin once the essay has been parsed, and end before the paper is drawn or exported.
import ./bibliography { Bibliography, are_all_cited_apart }
import ./essay { Essay, Mention, with_and_without_minuses }
import ./ibid { cites_alone }
import ./library { Library }
import ./notes { has_right_forms }
import ./paper { Note, Paper, citations_among, cites_among, notes_among, pieces_of }
import ./style { Style }
import ./typeset { is_faithful, typeset }

// desk.stet takes the same steps, but keeps the bibliography while only the prose changes.
pub fn finished_paper(typed: Essay, chosen: Style, shelf: Library) -> Paper {
  spec entries = result.bibliography.entries
  claim result.bibliography.style == chosen

  // The rules are about what each citation says that it cites. Its words bear that out.
  claim every printed in citations_among(pieces_of(result.paragraphs)) {
    is_faithful(result.bibliography, printed)
  }

  // Two different sources never get the same citation, with any pages and remark that they're
  // given. The writer's own words before a key aren't part of it.
  claim are_all_cited_apart(chosen, entries, with_and_without_minuses(printed_mentions(result)))

  // The bibliography holds every source that the paper cites exactly once, and no others.
  claim every wanted in shelf.sources {
    if is_cited(result, wanted.key) {
      any entry in entries { entry.work.source == wanted }
    }
  }

  claim every at, entry in entries {
    is_cited(result, entry.key())
      and shelf.sources.has(entry.work.source)
      and every above in entries[..at] { above.key() != entry.key() }
  }

  // A note says ibid. only when the previous note cites that source alone.
  claim if chosen == :footnote {
    ibid_means_the_previous(notes_among(pieces_of(result.paragraphs)))
  }

  finished = typeset(typed, Bibliography(chosen, shelf, typed.mentions()))
  proof right_forms_keep_the_rule(notes_among(pieces_of(finished.paragraphs)))
  finished
}

spec fn printed_mentions(finished: Paper) -> [Mention] {
  cites_among(pieces_of(finished.paragraphs)).map(it => it.mention)
}

spec fn is_cited(finished: Paper, key: Str) -> Bool {
  any mention in printed_mentions(finished) { mention.key == key }
}

spec fn ibid_means_the_previous(printed: [Note]) -> Bool {
  every at, note in printed {
    every cite in cites_among(note.pieces) {
      if cite.form is :ibid(_) {
        at > 0 and cites_alone(cites_among(printed[at - 1].pieces), cite.mention.key)
      }
    }
  }
}

proof fn right_forms_keep_the_rule(printed: [Note]) {
  spec cited = printed.map(it => cites_among(it.pieces))
  claim if (every at, note in cited { has_right_forms(note, cited[..at]) }) {
    ibid_means_the_previous(printed)
  }
}
