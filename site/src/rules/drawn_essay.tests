// Essays for generated tests. They cite the keys s0 to s5, in each way that a writer can.
import random

pub type Pick = Int where 0 <= it < 6

// `number` is what a reader would look up. Each is too high to be a source's number.
pub table Place | typed: Str         | number: Str {
  whole         | ""                 | ""
  page          | ", 12"             | "12"
  labeled       | ", p. 12"          | "12"
  other_page    | ", 14"             | "14"
  range         | ", 12-14"          | "12–14"
  remarked      | ", 12, my italics" | "12"
  chapter       | ", ch. 20"         | "20"
}

pub table Opening | typed: Str {
  bare            | ""
  see             | "see "
  example         | "see, e.g., "
}

pub table Between | typed: Str {
  semicolon       | "; "
  comma           | ", "
  lone_and        | " and "
  contrast        | "; but see "
  joining         | ", as cited in "
  slash           | "/"
}

// The writer's own words, some of which mean something to XML or HTML.
pub table Prose | typed: Str {
  nothing       | ""
  word          | " so "
  full_stop     | ". "
  quotation     | ` "damp" `
  emphasis      | " *wet* **cold** ***gray*** "
  signs         | " R&D &lt; <b> é🌊 "
  address       | " medium.com/@ng/@ito "
}

pub table LineKind | sign: Str {
  paragraph        | ""
  title            | "# "
  heading          | "## "
  subheading       | "### "
  quotation        | "> "
}

pub data DrawnMention {
  between: Between = :semicolon,
  source: Pick,
  place: Place,
  has_minus: Bool = false,
}

pub type DrawnMentions = List<DrawnMention> where 1 <= it.size <= 6

pub type DrawnCitation =
  | single(Opening, DrawnMention)
  | group(Opening, DrawnMentions)
  // These have no pages or words between them, so their numbers often make a range.
  | bare_group(Opening, [Pick; 5])
  | narrative(DrawnMention, is_possessive: Bool)

pub type DrawnAside = List<(DrawnCitation, Prose)> where it.size <= 3
pub type DrawnPart = citation(DrawnCitation) | aside(DrawnAside)
pub data DrawnLine { kind: LineKind, parts: List<(DrawnPart, Prose)> } where parts.size <= 8
pub data DrawnEssay { lines: List<DrawnLine> } where lines.size <= 5

pub fn DrawnCitation.mentions(self) -> List<DrawnMention> {
  match self {
    :single(_, mention) => [mention]
    :narrative(mention, _) => [DrawnMention { ..mention, has_minus: false }]
    :group(_, mentions) => mentions
    :bare_group(_, picks) => picks.map(it => DrawnMention { source: it, place: :whole })
  }
}

pub fn DrawnCitation.text(self) -> Text {
  match self {
    :single(opening, _) | :group(opening, _) | :bare_group(opening, _) => {
      var inside: Text = opening.typed
      for at, mention in @mentions() {
        // A slash only parts two keys if no page or minus comes between them.
        is_after_page = at > 0 and @mentions()[at - 1].place != :whole
        between = if (is_after_page or mention.has_minus) and mention.between == :slash {
          Between.comma
        } else {
          mention.between
        }

        if at > 0 { inside.add(between.typed) }
        if mention.has_minus { inside.add("-") }
        inside.add("@s{mention.source}{mention.place.typed}")
      }

      "[{inside}]"
    }
    :narrative(mention, is_possessive) => {
      place = mention.place.typed.strip_prefix(", ").map(it => " [{it}]") else ""
      " @s{mention.source}{if is_possessive { "'s" } else { "" }}{place}"
    }
  }
}

pub fn DrawnPart.citations(self) -> List<DrawnCitation> {
  match self {
    :citation(citation) => [citation]
    :aside(inside) => inside.map(it => it.0)
  }
}

fn DrawnPart.text(self) -> Text {
  match self {
    :citation(citation) => citation.text()
    :aside(inside) => "^[Also {inside.map(it => "{it.0.text()}{it.1.typed}").join("")}]"
  }
}

// In the footnote style, each of these is a note.
pub fn DrawnEssay.parts(self) -> List<DrawnPart> {
  @lines.flat_map(line => line.parts.map(it => it.0))
}

pub fn DrawnEssay.citations(self) -> List<DrawnCitation> { @parts().flat_map(it => it.citations()) }

pub fn DrawnEssay.text(self) -> Text {
  @lines
    .map(line => {
      parts = line.parts.map(it => "{it.0.text()}{it.1.typed}")
      "{line.kind.sign}Thus {parts.join("")}"
    })
    .join("\n")
}

// For a test that's too slow to take a few hundred generated essays.
pub fn seeded_essay(seed: Int) -> DrawnEssay {
  var dice = random.new(seed)
  DrawnEssay {
    lines: LineKind.all.map(kind => DrawnLine {
      kind,
      parts: List.filled_by(3, _ => (draw_part(edit dice), pick(edit dice, Prose.all))),
    }),
  }
}

fn draw_part(edit dice: random.Rng) -> DrawnPart {
  if dice.below(4) > 0 { return :citation(draw_citation(edit dice)) }
  :aside(List.filled_by(dice.below(3), _ => (draw_citation(edit dice), pick(edit dice, Prose.all))))
}

fn draw_citation(edit dice: random.Rng) -> DrawnCitation {
  mentions = List.filled_by(pick(edit dice, [1, 1, 2, 4]), _ => DrawnMention {
    between: pick(edit dice, Between.all),
    source: pick(edit dice, [0, 0, 0, 1, 2, 3, 4, 5]),
    place: pick(edit dice, Place.all),
    has_minus: dice.below(4) == 0,
  })

  if dice.below(4) > 0 { return :group(pick(edit dice, Opening.all), mentions) }
  :narrative(mentions[0], dice.below(2) == 0)
}

fn pick<T: Copy>(edit dice: random.Rng, choices: [T]) -> T { choices[dice.below(choices.size)] }
