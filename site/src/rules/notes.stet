// Counts an essay's notes, and writes the citations in them.
import unicode
import ./bibliography { Bibliography, Entry }
import ./essay { Citation, Locator, Mention }
import ./ibid { form_of }
import ./in_text { unknown }
import ./pages { begins_with_word }
import ./rich { Rich, curled, joined, punctuated, upright }

// The mentions in each note that has ended, and in the one that's being written.
pub data Notes { earlier: List<List<Mention>> = [], current: List<Mention> = [] }

// Returns the number of the note that has just ended.
pub fn Notes.end_note(edit self) -> Int {
  @earlier.push(@current.take())
  @earlier.size
}

pub fn Notes.cite(
  edit self,
  listed: Bibliography,
  citation: Citation,
  begins_sentence: Bool,
) -> Rich {
  var words = Rich()
  for mention in citation.mentions {
    written = @written(listed, mention, begins_sentence and words.is_empty())
    words = punctuated(words, mention.separator()) + written
    @current.push(mention)
  }

  words
}

fn Notes.written(self, listed: Bibliography, mention: Mention, begins_sentence: Bool) -> Rich {
  prefix = if begins_sentence { capitalized(mention.prefix) } else { mention.prefix }
  same_again = if begins_sentence and prefix.is_empty() { "Ibid." } else { "ibid." }
  words = match listed.entry(mention.key) {
    none => with_locator(unknown(mention), mention.locator)
    some(entry) => match form_of(mention, @earlier, @current) {
      :full => in_full(entry, mention.locator)
      :short => with_locator(entry.later.spans, mention.locator)
      // A remark that ran straight on from its page needs a comma once that's left out.
      :ibid(:whole) if begins_with_word(mention.remark) => upright("{same_again},")
      :ibid(locator) => with_locator(upright(same_again), locator)
    }
  }

  joined(" ", [upright(curled(prefix)), punctuated(words, curled(mention.remark))])
}

// If no page is cited, a first note gives all the pages of an article or a chapter.
fn in_full(entry: Entry, locator: Locator) -> Rich {
  before_pages = if entry.work.source.kind == :article { ": " } else { ", " }
  match locator {
    :whole => joined(before_pages, [entry.first.spans, entry.work.detail(:pages)])
    :pages(pages) => joined(before_pages, [entry.first.spans, upright(pages)])
    :other(_) => with_locator(entry.first.spans, locator)
  }
}

fn with_locator(words: Rich, locator: Locator) -> Rich {
  match locator {
    :whole => words
    :pages(place) | :other(place) => joined(", ", [words, upright(curled(place))])
  }
}

fn capitalized(text: Str) -> Text {
  var rest = text[..]
  first = rest.next_char() else return ""
  "{unicode.upper_char(first)}{rest}"
}
