// Reads an essay's text. Any text is an essay, since whatever isn't markup is taken as words.
import unicode
import ./emphasis { Switch, find_switches }
import ./essay { Block, BlockKind, Citation, Essay, Inline, Mention }
import ./keys { key_end }
import ./mentions { begins_key, bracketed, read_locator, read_mentions }
import ./rich { Span, curl }

const block_signs: [(Str, BlockKind)] = [
  ("# ", :title), ("## ", :heading), ("### ", :subheading), ("> ", :quotation),
]

// Each line is a paragraph, as it is in text that's pasted from a word processor.
pub fn parse_essay(text: Str) -> Essay {
  var blocks = List<Block>(), offset = 0, place = 0
  for line in text.split('\n') {
    (sign, kind) = block_signs.first_where(it => line.starts_with(it.0)) else ("", :paragraph)
    body = line[sign.size..].trim_start()
    var reader = Reader { text: body.trim_end(), offset: offset + line.size - body.size, place }
    if not body.is_blank() {
      blocks.push(Block { kind, start: offset, inlines: reader.read_all() })
    }

    place = reader.place
    offset += line.size + 1
  }

  Essay { blocks }
}

// Reads one paragraph, or one aside, which begins `offset` bytes into the essay.
type Reader {
  text: Str,
  offset: Int,
  place: Int,
  is_in_aside: Bool = false,
  at: Int = 0,
  inlines: List<Inline> = [],
  // These are the words since the last inline, with the emphasis that's in force.
  words: Span = Span { text: "" },
  previous: Char = ' ',
  is_in_single_quotes: Bool = false,
}

fn Reader.read_all(edit self) -> List<Inline> {
  switches = find_switches(@text)
  while @at < @text.size {
    was_markup = match @text[@at] {
      '[' => @read_bracketed()
      '@' => @read_narrative()
      '^' => @read_aside()
      '*' => @read_emphasis(switches.get(@at))
      else => false
    }

    if not was_markup { @read_letter() }
  }

  @end_words()
  @inlines.take()
}

fn Reader.read_letter(edit self) {
  if @text[@at] == '\\' and @text.get(@at + 1) is some('@' | '*' | '^' | '#' | '>') { @at += 1 }
  var rest = @text[@at..]
  @previous = curl(rest.next_char() else panic("there's text left"), @previous)
  @words.text.push_char(@previous)
  @at = @text.size - rest.size
  if @previous == '‘' { @is_in_single_quotes = true }
  if @previous == '’' and not begins_in_word(rest) { @is_in_single_quotes = false }
}

fn Reader.read_bracketed(edit self) -> Bool {
  inside = bracketed(@text, @at) else return false
  found = read_mentions(inside)
  if found.is_empty() or encloses_markup(inside) { return false }
  @add_citation(found, @at + inside.size + 2)
  true
}

// Brackets may go round a citation or an aside, as in "[but @ng [12] says no]". Any others inside
// them are part of a remark, as in "[@ng, 12 [emphasis added]]".
fn encloses_markup(text: Str) -> Bool {
  for at in 0..text.size {
    inner = bracketed(text, at) else continue
    last_word = unicode.trim(text[..at]).split_in(ascii_set(" ,;")).list().last() else ""
    if inner.has('@') or last_word.has('@') or last_word.ends_with("^") { return true }
  }

  false
}

// Brackets after the key are its locator if they hold a page or a number, unlike "[sic]".
fn Reader.read_narrative(edit self) -> Bool {
  if not begins_key(@text, @at) { return false }
  var end = key_end(@text, @at + 1), mention = Mention { key: @text[@at + 1..end] }
  possessive = @possessive_at(end)
  end += possessive.size
  open = @text.size - @text[end..].trim_start().trim_prefix("\u{a0}").size
  if bracketed(@text, open) is some(inside) and not inside.has('@') {
    (locator, remark) = read_locator(inside)
    if locator is :pages(_) or inside.bytes.any(it => it.is_digit()) {
      mention.locator = locator
      mention.remark = remark
      end = open + inside.size + 2
    }
  }

  @add_citation([mention], end, is_narrative: true, possessive: possessive.replace("'", "’"))
  true
}

// Returns the apostrophe and any s that end the word, or else nothing. By itself, an apostrophe
// closes a quotation if one is open.
fn Reader.possessive_at(self, at: Int) -> Text {
  ending = ["'s", "’s", "'", "’"].first_where(it => @text[at..].starts_with(it)) else return ""
  closes_quotation = @is_in_single_quotes and not ending.ends_with("s")
  if closes_quotation or begins_in_word(@text[at + ending.size..]) { "" } else { ending }
}

fn begins_in_word(text: Str) -> Bool {
  var rest = text
  rest.next_char() is some(first) and unicode.is_word_char(first)
}

fn Reader.read_aside(edit self) -> Bool {
  if @is_in_aside { return false }
  inside = bracketed(@text, @at + 1) else return false
  var reader = Reader { text: inside, offset: @offset + @at + 2, place: @place, is_in_aside: true }
  @add(:aside(reader.read_all()), @at + inside.size + 3)
  @place = reader.place
  true
}

fn Reader.read_emphasis(edit self, switch: Switch?) -> Bool {
  Switch { is_bold, is_on } = switch else return false
  @end_words()
  if is_bold { @words.is_bold = is_on } else { @words.is_italic = is_on }
  @at += if is_bold { 2 } else { 1 }
  true
}

fn Reader.add_citation(
  edit self,
  found: List<Mention>,
  end: Int,
  is_narrative: Bool = false,
  possessive: Str = "",
) {
  citation = Citation {
    place: @place,
    start: @offset + @at,
    end: @offset + end,
    mentions: found,
    is_narrative,
    possessive,
  }

  @add(:citation(citation), end)
  @place += 1
}

fn Reader.add(edit self, take added: Inline, end: Int) {
  @end_words()
  @inlines.push(added)
  @previous = ']'
  @at = end
}

fn Reader.end_words(edit self) {
  if not @words.text.is_empty() { @inlines.push(:words(@words)) }
  @words.text = ""
}
