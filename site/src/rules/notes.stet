// Counts an essay's notes, and writes the citations in them.
import unicode
import ./bibliography { Bibliography }
import ./essay { Citation, Mention }
import ./ibid { form_of }
import ./in_text { unknown }
import ./pages { begins_with_word }
import ./rich { Rich, curled, joined, punctuated, upright }

// The mentions in each note that has ended, and in the one that's being written.
pub data Notes { earlier: List<List<Mention>> = [], current: List<Mention> = [] }

// Returns the number of the note that has just ended.
pub fn Notes.end_note(edit self) -> Int {
  @earlier.push(@current.take())
  @earlier.size
}

pub fn Notes.cite(
  edit self,
  listed: Bibliography,
  citation: Citation,
  begins_sentence: Bool,
) -> Rich {
  var words = Rich()
  for mention in citation.mentions {
    written = @written(listed, mention, begins_sentence and words.is_empty())
    words = punctuated(words, mention.separator()) + written
    @current.push(mention)
  }

  words
}

fn Notes.written(self, listed: Bibliography, mention: Mention, begins_sentence: Bool) -> Rich {
  prefix = if begins_sentence { capitalized(mention.prefix) } else { mention.prefix }
  same_again = if begins_sentence and prefix.is_empty() { "Ibid." } else { "ibid." }
  words = match listed.entry(mention.key) {
    none => listed.style.with_pages(unknown(mention), mention)
    some(entry) => match form_of(mention, @earlier, @current) {
      :full => entry.citation(listed.style, mention, is_first: true)
      :short => entry.citation(listed.style, mention, is_first: false)
      :ibid(locator) => {
        // A remark that ran straight on from its page needs a comma once that's left out.
        comma = if locator == :whole and begins_with_word(mention.remark) { "," } else { "" }
        listed.style.with_pages(upright("{same_again}{comma}"), Mention { ..mention, locator })
      }
    }
  }

  joined(" ", [upright(curled(prefix)), words])
}

fn capitalized(text: Str) -> Text {
  var rest = text[..]
  first = rest.next_char() else return ""
  "{unicode.upper_char(first)}{rest}"
}
