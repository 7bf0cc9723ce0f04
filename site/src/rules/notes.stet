// Counts an essay's notes, and writes the citations in them.
import unicode
import ./bibliography { Bibliography }
import ./essay { Locator, Mention }
import ./ibid { Cite, form_of, has_right_form }
import ./in_text { unknown }
import ./pages { begins_with_word }
import ./rich { Rich, Span, curled, followed, joined, shows, upright }

pub spec fn has_right_forms(note: [Cite], earlier: [List<Cite>]) -> Bool {
  every at, cite in note { has_right_form(cite, earlier, note[..at]) }
}

// What's cited in each note that has ended, and in the one that's being written.
pub type Notes { pub readonly earlier: List<List<Cite>>, pub readonly current: List<Cite> }
  claim every at, note in @earlier { has_right_forms(note, @earlier[..at]) }
  claim has_right_forms(@current, @earlier)

pub fn Notes.new() -> Notes { Notes { earlier: [], current: [] } }

// Returns the number of the note that has just ended.
pub fn Notes.end_note(edit self) -> Int {
  claim @earlier == old @earlier + [old @current]
    and @current.is_empty()
    and result == @earlier.size

  @earlier.push(@current.take())
  @earlier.size
}

// Adds the mentions to the note that's being written, and returns them with their forms.
pub fn Notes.cite(edit self, mentions: [Mention]) -> List<Cite> {
  claim result.map(it => it.mention) == mentions
  claim @current == old @current + result and @earlier == old @earlier

  start = @current.size
  for mention in mentions {
    @current.push(Cite { mention, form: form_of(mention, @earlier, @current) })
  }

  @current[start..]
}

// `words` have the source in the form that was chosen, or else the key that has no entry.
pub spec fn prints_in_note(listed: Bibliography, words: [Span], cite: Cite) -> Bool {
  entry = listed.entry(cite.mention.key) else return shows(words, unknown(cite.mention))
  match cite.form {
    :full | :short => shows(words, entry.citation(listed.style, cite.mention, cite.form == :full))
    :ibid(locator) => any has_capital: Bool {
      shows(words, same_again(listed, cite.mention, locator, has_capital))
    }
  }
}

pub fn note_citation(listed: Bibliography, cites: [Cite], begins_sentence: Bool) -> Rich {
  claim every cite in cites { prints_in_note(listed, result, cite) }

  var words = Rich()
  for at, cite in cites {
    invariant every done in cites[..at] { prints_in_note(listed, words, done) }

    spec before = words
    next = written(listed, cite, begins_sentence and at == 0)
    words = followed(words, cite.mention.separator(), next)
    prove every done in cites[..at] { prints_in_note(listed, words, done) } by {
      is_still_printed(listed, words, before, done)
    }

    proof is_still_printed(listed, words, next, cite)
  }

  words
}

proof fn is_still_printed(listed: Bibliography, whole: [Span], part: [Span], cite: Cite) {
  require shows(whole, part) and prints_in_note(listed, part, cite)
  claim prints_in_note(listed, whole, cite)
}

fn written(listed: Bibliography, cite: Cite, begins_sentence: Bool) -> Rich {
  claim prints_in_note(listed, result, cite)

  mention = cite.mention
  prefix = if begins_sentence { capitalized(mention.prefix) } else { mention.prefix }
  words = match listed.entry(mention.key) {
    none => listed.style.with_pages(unknown(mention), mention)
    some(entry) => match cite.form {
      :full => entry.citation(listed.style, mention, is_first: true)
      :short => entry.citation(listed.style, mention, is_first: false)
      :ibid(locator) => same_again(listed, mention, locator, begins_sentence and prefix.is_empty())
    }
  }

  joined(" ", [upright(curled(prefix)), words])
}

fn same_again(listed: Bibliography, mention: Mention, locator: Locator, has_capital: Bool) -> Rich {
  word = if has_capital { "Ibid." } else { "ibid." }

  // A remark that ran straight on from its page needs a comma once that's left out.
  comma = if locator == :whole and begins_with_word(mention.remark) { "," } else { "" }
  listed.style.with_pages(upright("{word}{comma}"), Mention { ..mention, locator })
}

fn capitalized(text: Str) -> Text {
  var rest = text[..]
  first = rest.next_char() else return ""
  "{unicode.upper_char(first)}{rest}"
}
