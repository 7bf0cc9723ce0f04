// Which pages and remarks a note prints after ibid.
import ./drawn_pages { Pages, Remark }
import ./printed { footnotes }

test "ibid. leaves out a repeated page, and keeps the remark" {
  text = "[@ng, 12, emphasis added] [@ng, 12, emphasis added] [@ng, 12] [@ng, 14, emphasis added]"
  expect footnotes(text) == [
    "Al Ng, Tides (Faber, 2020), 12, emphasis added.",
    "Ibid., emphasis added.",
    "Ibid.",
    "Ibid., 14, emphasis added.",
  ]
}

test "ibid. goes by the pages alone, unless a remark could add to them" (
  before: (Pages, Remark),
  pages: Pages,
  remark: Remark,
) {
  again = "[@ng, {pages.typed}{remark.typed}]"
  notes = footnotes("[@ng, {before.0.typed}{before.1.typed}] {again} {again}")
  elsewhere = "Ibid., {pages.printed}{remark.typed}."
  same_place = remark.after_ibid.replace("PAGES", pages.printed)

  // The year in the note before could have been one of its pages.
  is_same = before.0.printed == pages.printed and before.1 != :dated
  expect notes[1] == if is_same { same_place } else { elsewhere }
  expect notes[2] == same_place
}

test "ibid. neither drops a page nor lends one, where the pages run on into a remark" {
  expect footnotes("[@ng, 12] [@ng, 12, 15 and elsewhere] [@ng, 12]")[1..]
    == ["Ibid., 12, 15 and elsewhere.", "Ibid., 12."]
  expect footnotes("[@ng, 12] [@ng, 12 et seq.] [@ng, 12]")[1..]
    == ["Ibid., 12 et seq.", "Ibid., 12."]
}

test "ibid. repeats a page that a four-digit one follows" {
  expect footnotes("[@ng, 1204] [@ng, 1204, 1205 and elsewhere] [@ng, 1204] [@ng, 1204]") == [
    "Al Ng, Tides (Faber, 2020), 1204.",
    "Ibid., 1204, 1205 and elsewhere.",
    "Ibid., 1204.",
    "Ibid.",
  ]
  expect footnotes("[@ng, 12] [@ng, 12, 1999 edition]")[1] == "Ibid., 12, 1999 edition."
  expect footnotes("[@ng, 1204] [@ng, 1204, 1205 with @ito]")[1]
    == "Ibid., 1204, 1205 with Kei Ito, Salt (Faber, 1999)."
}

// What may follow a page, with the further page that it names, if any.
table Sequel    | typed: Str              | page: Str {
  nothing       | ""                      | ""
  remark        | ", my italics"          | ""
  listed        | ", 35"                  | "35"
  running_on    | ", 35 my italics"       | "35"
  range         | ", 35-37 and elsewhere" | "35-37"
  roman         | ", xii in the preface"  | "xii"
  after_a_gloss | " (table) and 36"       | "36"
  labeled       | ", my italics; p. 36"   | "36"
  onward        | " et seq."              | "seq"
}

// Puts `hundreds` before the two digits of each page.
fn lengthened(text: Str, hundreds: Str) -> Text {
  var longer = "", previous = Char(' ')
  for letter in text.chars {
    if letter.is_digit() and not previous.is_digit() { longer.add(hundreds) }
    longer.push_char(letter)
    previous = letter
  }

  longer
}

// Words after a semicolon would belong to the source that a citation leads on to.
type Visit { is_early: Bool, sequel: Sequel, leads_on: Bool }
  where not (leads_on and sequel.typed.has(';'))

fn Visit.page(self) -> Str {
  if @is_early { "12" } else { "14" }
}

fn Visit.typed(self) -> Text {
  "[@ng, {@page()}{@sequel.typed}{if @leads_on { ", quoted in @ito" } else { "" }}]"
}

test "a reader who follows ibid. reaches just the pages that were typed, however long they are" (
  visits: [Visit; 4],
) {
  short_pages = ["12", "14"] + Sequel.all.map(it => it.page).filter(it => not it.is_empty())
  for hundreds in ["", "1", "12", "99", "123"] {
    pages = short_pages.map(it => lengthened(it, hundreds))
    var reached = ""
    for at, note in footnotes(lengthened(visits.map(it => it.typed()).join(" "), hundreds)) {
      shown = note.split_in(ascii_set(" ,;.")).list().filter(it => pages.has(it))
      if not shown.is_empty() { reached = shown.join(" ") }
      expect reached == lengthened("{visits[at].page()} {visits[at].sequel.page}".trim(), hundreds)
    }
  }
}
