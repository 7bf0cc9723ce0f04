import ./fixtures { authors, book }
import ./printed { paper_of }
import ./rich { plain }
import ./style { Style }

fn with_initials(name: Str) -> Text { inverted(authors(name)[0], :initials) }

test with_initials {
  "Ng, Jean-Paul Charles" => "Ng, J.-P. C."
  "Ng, E\u{301}mile"      => "Ng, É."
  "Ng, J.-P."             => "Ng, J.-P."
  "Ng, émile R.R."        => "Ng, É. R. R."
  "Ng, John f."           => "Ng, J. F."
  "hooks, bell jean"      => "hooks, B. J."
  "Ng, Al JR"             => "Ng, A. J. R."
  "KING, MARTIN LEE, JR." => "KING, M. L., JR."
  "Ng, IAN"               => "Ng, I. A. N."
}

test "et al. stands for two or more authors" {
  expect short_names(authors("Ng, Al; Ito, Bo"), given: :initials) == "A. Ng and Ito"
  expect short_names(authors("Ng; Ito; Roy")) == "Ng et al."
  expect short_names(authors("Ng; Ito; Roy"), shown: 2) == "Ng, Ito, and Roy"
  expect short_names(authors("Ng; Ito; Roy; Fox"), shown: 2) == "Ng, Ito, et al."
}

// How each style's entry begins, and then how a first note does.
fn printed_names(name: Str) -> List<Text> {
  listed = Style.all.map(it => paper_of(it, "[@a]", [book("a", name, "2020")]).bibliography)
  lines = listed.map(it => plain(it.fair_copy()[0])) + [copy listed[2].entries[0].first.text]
  lines.map(it => "{it.cut_text("Tides").0.trim_prefix("[1]\t").trim_suffix("(2020). ").trim()}")
}

test printed_names {
  "Crick, Francis HC"        => ["Crick, F. H. C.", "F. H. C. Crick,", "Crick, Francis HC.", "Francis HC Crick,"]
  "Tolkien, JRR"             => ["Tolkien, J. R. R.", "J. R. R. Tolkien,", "Tolkien, JRR.", "JRR Tolkien,"]
  "Tocqueville, Alexis de"   => ["Tocqueville, A. de.", "A. de Tocqueville,", "Tocqueville, Alexis de.", "Alexis de Tocqueville,"]
  "King, Martin Luther, Jr." => ["King, M. L., Jr.", "M. L. King, Jr.,", "King, Martin Luther, Jr.", "Martin Luther King Jr.,"]
  "Sartre, Jean-Paul"        => ["Sartre, J.-P.", "J.-P. Sartre,", "Sartre, Jean-Paul.", "Jean-Paul Sartre,"]
  "SMITH, JOHN"              => ["SMITH, J.", "J. SMITH,", "SMITH, JOHN.", "JOHN SMITH,"]
}

test "editors and translators have their initials and suffixes as authors do" {
  entries =
    [Style.author_date, :footnote].map(it => paper_of(it, "[@ebb]").bibliography.fair_copy())
  expect entries.map(it => plain(it[0])) == [
    "Ng, A. (1990). Ebb (M. L. King, Jr., Ed.; J. R. R. Tolkien, Trans.). Faber.",
    "Ng, Al. Ebb. Edited by Martin Luther King Jr. Translated by JRR Tolkien. Faber, 1990.",
  ]
}

table GivenWord    | typed: Str  | initials: Str {
  name             | "Francis"   | "F."
  short_name       | "Al"        | "A."
  name_in_capitals | "JOHN"      | "J."
  inner_capital    | "DeWitt"    | "D."
  hyphenated       | "Jean-Paul" | "J.-P."
  short_hyphenated | "JU-HO"     | "J.-H."
  one_letter       | "Q"         | "Q."
  with_periods     | "R.R."      | "R. R."
  two_together     | "HC"        | "H. C."
  three_together   | "ÉJR."      | "É. J. R."
}

const particles: [Str] = ["", " de", " van der", " à"]
const endings: [Str] = ["", "Jr.", "Sr", "III"]

test "a name has one initial for each given name, and keeps its particle and suffix" (
  first: GivenWord,
  rest: List<GivenWord>,
  has_comma: Bool,
) {
  words = [first] + rest
  for particle in particles {
    full = words.map(it => it.typed).join(" ") + particle
    short = words.map(it => it.initials).join(" ") + particle
    for ending in endings {
      (spaced, set_off) = if ending.is_empty() { ("", "") } else { (" {ending}", ", {ending}") }
      author = Author { family: "Ng", given: full + if has_comma { set_off } else { spaced } }
      expect inverted(author, :initials) == "Ng, {short}{set_off}"
      expect forward(author, :initials) == "{short} Ng{set_off}"
      expect inverted(author, :in_full) == "Ng, {full}{set_off}"
      expect forward(author, :in_full) == "{full} Ng{spaced}"
      expect forward(author, :left_out) == "Ng"
    }
  }
}
