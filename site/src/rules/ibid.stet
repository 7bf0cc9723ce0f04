// Decides how far a footnote may shorten a mention, given the notes before it.
import ./essay { Locator, Mention }

// `ibid` holds the place that still has to be printed, or `whole` if there is none to print.
pub type Form = full | short | ibid(Locator)

// A mention, with the form that it's printed in. Only footnotes shorten any.
pub data Cite { mention: Mention, form: Form = :full }

spec fn previous_note(earlier: [List<Cite>]) -> [Cite] {
  if earlier.is_empty() { [] } else { earlier[earlier.size - 1] }
}

pub spec fn cites_alone(note: [Cite], key: Str) -> Bool {
  note.size > 0 and every other in note { other.mention.key == key }
}

// A note says ibid. only when the previous note cites that source alone, and only before it has
// cited anything else, which the reader would take it to mean.
spec fn has_right_source(cite: Cite, previous: [Cite], so_far: [Cite]) -> Bool {
  if cite.form is :ibid(_) {
    cites_alone(previous, cite.mention.key) and so_far.is_empty()
  }
}

// A reader is never sent to the wrong page. An ibid. without one means the previous note's.
spec fn has_right_page(cite: Cite, previous: [Cite]) -> Bool {
  if cite.form is :ibid(shown) {
    if shown == :whole {
      (every other in previous { other.mention.locator == cite.mention.locator })
        and (cite.mention.locator == :whole
          or every other in previous + [cite] { not other.mention.may_have_more_pages() })
    } else {
      shown == cite.mention.locator
    }
  }
}

// It does say ibid. there, unless that would lend a page to a mention that has none.
spec fn misses_no_ibid(cite: Cite, previous: [Cite], so_far: [Cite]) -> Bool {
  if cites_alone(previous, cite.mention.key) and so_far.is_empty() and cite.form is not :ibid(_) {
    cite.mention.locator == :whole and any other in previous { other.mention.locator != :whole }
  }
}

// A source is given in full the first time, and only then.
spec fn is_full_just_once(cite: Cite, earlier: [List<Cite>], so_far: [Cite]) -> Bool {
  (cite.form == :full)
    == ((every other in so_far { other.mention.key != cite.mention.key })
      and every note in earlier {
        every other in note { other.mention.key != cite.mention.key }
      })
}

// `earlier` has what each earlier note cites, and `so_far` what comes before this in its own.
pub spec fn has_right_form(cite: Cite, earlier: [List<Cite>], so_far: [Cite]) -> Bool {
  opaque
  has_right_source(cite, previous_note(earlier), so_far)
    and has_right_page(cite, previous_note(earlier))
    and misses_no_ibid(cite, previous_note(earlier), so_far)
    and is_full_just_once(cite, earlier, so_far)
}

pub fn form_of(mention: Mention, earlier: [List<Cite>], so_far: [Cite]) -> Form {
  claim has_right_source(Cite { mention, form: result }, previous_note(earlier), so_far)
  claim has_right_page(Cite { mention, form: result }, previous_note(earlier))
  claim misses_no_ibid(Cite { mention, form: result }, previous_note(earlier), so_far)
  claim is_full_just_once(Cite { mention, form: result }, earlier, so_far)

  if not cites(so_far, mention.key) and not earlier.any(note => cites(note, mention.key)) {
    return :full
  }

  last = earlier.last() else return :short
  if not so_far.is_empty() or last.is_empty() or last.any(it => it.mention.key != mention.key) {
    return :short
  }

  is_same_place = last.all(it => it.mention.locator == mention.locator)
  if mention.locator == :whole {
    return if is_same_place { :ibid(:whole) } else { :short }
  }

  has_more = mention.may_have_more_pages() or last.any(it => it.mention.may_have_more_pages())
  :ibid(if is_same_place and not has_more { :whole } else { mention.locator })
}

fn cites(note: [Cite], key: Str) -> Bool { note.any(it => it.mention.key == key) }
