import ./fixtures { jumble_of }

// Writes out what was read, with its structure in tags.
fn outline(inlines: [Inline]) -> Text {
  inlines
    .map(it => match it {
      :words(span) => "{if span.is_bold { "<b>" } else { "" }}{if span.is_italic { "<i>" } else { "" }}{span.text}"
      :citation(citation) => "<{citation.mentions.map(mention => mention.key).join("+")}>"
      :aside(inside) => "({outline(inside)})"
    })
    .join("|")
}

fn line(text: Str) -> Text { outline(parse_essay(text).blocks[0].inlines) }

test "each line that isn't blank is a block" {
  kinds = parse_essay("# A\n\n## B\r\n### C\nd\n  \n> e\n#f").blocks.map(it => it.kind)
  expect kinds == [:title, :heading, :subheading, :paragraph, :quotation, :paragraph]
}

test "citations are found in brackets, in sentences and in asides" {
  expect line("As @a says [@b; @c].^[But see [@d].]") == "As |<a>| says |<b+c>|.|(But see |<d>|.)"
  expect line("@a [p. 4] and @b [sic] and @c [@d]") == "<a>| and |<b>| [sic] and |<c>| |<d>"
  expect line("[@a and so on") == "[|<a>| and so on"
  expect line(`me@a.org, a.org/@me, \@a, 2^3`) == "me@a.org, a.org/@me, @a, 2^3"
}

test "stars give emphasis, and quotation marks curl" {
  expect line("*a [@k] b* **c** ***d***") == "<i>a |<k>|<i> b| |<b>c| |<b><i>d"
  expect line("2 * 3 * 4 and 5*") == "2 * 3 * 4 and 5*"
  expect line(`"It's 'odd'," is [@a]'s view`) == "“It’s ‘odd’,” is |<a>|’s view"
}

test "a citation knows where it was typed" {
  text = "# É\n\n>  né [@a] ^[ç @b [4]]"
  expect parse_essay(text).citations().map(it => text[it.start..it.end]) == ["[@a]", "@b [4]"]
}

test "a possessive is part of its citation" {
  expect line("@a's view and @b’s [4] view") == "<a>| view and |<b>| view"
}

const scraps: [Str] = ["[", "]", "@", "@a", "^[", "*", "\\", "\n", " ", ";", "é", "# ", "1", ","]

test "any jumble of markup gives citations that are in order and don't overlap" (picks: List<u8>) {
  text = jumble_of(scraps, picks)
  var end = 0
  for place, citation in parse_essay(text).citations() {
    expect citation.place == place and citation.start >= end
    expect citation.mentions.all(it => text[citation.start..citation.end].contains("@{it.key}"))
    end = citation.end
  }
}

test "a citation is one place, even if it mentions a source twice" {
  expect parse_essay("[@a, 1; @a, 5] @b @a").places_by_key().get("a") == [0, 2]
}

test "stars that give no emphasis are printed" {
  text = each("5*3 and 4*2", "*p < .05, **p < .01", "f**k and s**t", "(*p) and (*q)")
  expect line(text) == text
}

// What's printed for each, with its italics between underscores and its bold between equals signs.
table Starred       | typed: Str      | printed: Str {
  word              | "so"            | "so"
  italic            | "*wet sand*"    | "_wet sand_"
  bold              | "**cold**"      | "=cold="
  both              | "***gray***"    | "=_gray_="
  nested            | "*a **b** c*"   | "_a _=_b_=_ c_"
  enclosed          | "(*Why?*)"      | "(_Why?_)"
  plural            | "*New Yorker*s" | "_New Yorker_s"
  within_a_word     | "un*happi*ness" | "un_happi_ness"
  run_in            | "**Note:**so"   | "=Note:=so"
  round_a_sum       | "*2 * 3*"       | "_2 * 3_"
  product           | "5*3*2"         | "5*3*2"
  spaced            | "2 * 3"         | "2 * 3"
  significance      | "*p"            | "*p"
  high_significance | "(***p)"        | "(***p)"
  censored          | "h****r"        | "h****r"
  escaped           | `x\*`           | "x*"
  aside             | "^[*Tides*]"    | "_Tides_"
}

fn with_emphasis(inlines: [Inline]) -> Text {
  inlines
    .map(it => match it {
      :words(span) => {
        (bold, italic) = ("=".repeat(Int(span.is_bold)), "_".repeat(Int(span.is_italic)))
        "{bold}{italic}{span.text}{italic}{bold}"
      }
      :citation(_) => ""
      :aside(inside) => with_emphasis(inside)
    })
    .join("")
}

test "a phrase's stars mean the same whatever else is in its paragraph" (
  first: Starred,
  rest: List<Starred>,
) {
  phrases = [first] + rest
  inlines = parse_essay(phrases.map(it => it.typed).join(" ")).blocks[0].inlines
  expect with_emphasis(inlines) == phrases.map(it => it.printed).join(" ")
}

type RunKey = a | ab | x1
type KeyRun = List<RunKey> where 1 <= it.size <= 5

test "keys with slashes between them are all cited, or else are all part of an address" (
  run: KeyRun,
) {
  keys = run.map(it => "{it.name}-2")
  typed = keys.map(it => "@{it}").join("/")
  for (before, after) in [("", ""), ("é ", "’s."), ("[see ", ", 4]"), ("^[", " [4]]"), ("*", "*")] {
    expect parse_essay("{before}{typed}{after}").mentions().map(it => it.key) == keys
  }

  for address in ["/", "a.org/", "https://a.org/@me/", "me@host/", "@/", "é/", "me"] {
    expect line("{address}{typed}") == "{address}{typed}"
  }
}
