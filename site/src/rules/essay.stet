// An essay as it was typed, before any style has been applied.
import ./pages { may_add_pages }
import ./rich { Span }

// Where in a source to look. Pages are kept without their "p.", which only some styles print.
pub type Locator = whole | pages(Text) | other(Text)

// One key in a citation, with the words round it, as in "see @watson1968, p. 12".
pub data Mention {
  key: Text,
  prefix: Text = "",
  // As in "-@ng", which asks author-date to leave out the name.
  has_minus: Bool = false,
  // The prefix joins it to the mention before, as in "@ng, as cited in @ito".
  is_joined: Bool = false,
  locator: Locator = :whole,
  // These are the words after its pages, with the mark or space between, as in ", emphasis added".
  remark: Text = "",
  // The words that join it to the next mention may add to its pages, as in "12, 1205 with @ito".
  has_pages_in_join: Bool = false,
}

pub fn Mention.may_have_more_pages(self) -> Bool { may_add_pages(@remark) or @has_pages_in_join }

pub fn Mention.without_minus(self) -> Mention { Mention { ..self, has_minus: false } }

// A key with a minus may keep its name in any one citation, so it can be printed either way.
pub fn with_and_without_minuses(mentions: [Mention]) -> List<Mention> {
  mentions + mentions.filter(it => it.has_minus).map(it => it.without_minus())
}

// What goes between it and the mention before.
pub fn Mention.separator(self) -> Str {
  if @is_joined { ", " } else { "; " }
}

pub data Citation {
  // Citations are counted through the essay from 0.
  place: Int,
  // These are the bytes of the essay's text that it takes up.
  start: Int,
  end: Int,
  mentions: List<Mention>,
  // A narrative citation makes its author part of the sentence, as in "Watson (1968) says".
  is_narrative: Bool,
  // What its name ends in, as in "Watson’s (1968) view" or "Jones’ (2000) view". It may be empty.
  possessive: Text,
} where mentions.size == 1 or (mentions.size > 1 and not is_narrative)

pub fn Citation.cites(self, key: Str) -> Bool { @mentions.any(it => it.key == key) }

pub fn Citation.has_joining_words(self) -> Bool { @mentions.any(it => it.is_joined) }

// An aside is a note in the writer's own words, which may cite sources too.
pub type Inline = words(Span) | citation(Citation) | aside(List<Inline>)

pub type BlockKind = title | heading | subheading | paragraph | quotation
pub data Block { kind: BlockKind, start: Int, inlines: List<Inline> }
pub data Essay { blocks: List<Block> }

pub fn Inline.citations(self) -> List<Citation> {
  match self {
    :words(_) => []
    :citation(citation) => [citation]
    :aside(inlines) => inlines.flat_map(it => it.citations())
  }
}

pub fn Essay.citations(self) -> List<Citation> {
  @blocks.flat_map(block => block.inlines.flat_map(it => it.citations()))
}

pub spec fn mentions_in(part: Inline) -> [Mention] {
  match part {
    :words(_) => []
    :citation(citation) => citation.mentions
    :aside(inlines) => inlines.flat_map(it => mentions_in(it))
  }
}

pub spec fn mentions_in_blocks(blocks: [Block]) -> [Mention] {
  blocks.flat_map(block => block.inlines.flat_map(it => mentions_in(it)))
}

// Every mention, in reading order.
pub fn Essay.mentions(self) -> List<Mention> {
  claim result == mentions_in_blocks(@blocks)

  @blocks.flat_map(block => block.inlines.flat_map(it => it.mentions()))
}

fn Inline.mentions(self) -> List<Mention> {
  claim result == mentions_in(self)

  match self {
    :words(_) => []
    :citation(citation) => citation.mentions
    :aside(inlines) => inlines.flat_map(it => it.mentions())
  }
}

// The places that cite each key, in reading order.
pub fn Essay.places_by_key(self) -> Map<Text, List<Int>> {
  var places = Map<Text, List<Int>>()
  for citation in @citations() {
    for mention in citation.mentions {
      places.get_or_insert(mention.key, []).push_unique(citation.place)
    }
  }

  places
}

// The position of the block that has this byte of the text, or else of the one before.
pub fn Essay.block_at(self, offset: Int) -> Int? {
  @blocks.find_last_where(it => it.start <= offset)
}

// What to call the essay's files.
pub fn Essay.name(self) -> Text {
  var name = ""
  for part in @blocks.first_where(it => it.kind == :title)?.inlines else [] {
    if part is :words(span) { name.add(span.text.replace("?", "")) }
  }

  if name.is_blank() { "Essay" } else { name.trim() }
}
