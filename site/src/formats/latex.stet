// Turns the LaTeX in a BibTeX field into plain text.
import unicode
import ../rules/source { tidy }

const letters = ascii_set_where(c => c is 'a'..='z' | 'A'..='Z')

pub fn from_latex(latex: Str) -> Text {
  var text = "", rest = latex, waiting_accent = ""
  while rest.next_char() is some(letter) {
    match letter {
      '{' | '}' | '$' => {}
      '~' => text.push(' ')
      '\\' => {
        command = take_command(edit rest)
        if accent(command) is some(mark) {
          waiting_accent = mark
        } else if not formatting.has(command) {
          // An i or a j only loses its dot to make room for the accent.
          is_base = command is "i" | "j" and not waiting_accent.is_empty()
          text.add(if is_base { command } else { symbol(command) })
          text.add(replace(edit waiting_accent, ""))
        }
      }
      else => text.add("{letter}{replace(edit waiting_accent, "")}")
    }
  }

  unicode.nfc(
    tidy(text).replace("---", "—").replace("--", "–").replace("``", "“").replace("''", "”")
  )
}

// A command is one sign, or a word with the spaces after it.
fn take_command(edit rest: Str) -> Text {
  word = rest[..rest.bytes.skip(0, letters)]
  command: Text = if word.is_empty() { rest.first_chars(1) } else { word }
  rest = if word.is_empty() { rest[command.size..] } else { rest[command.size..].trim_start() }
  command
}

table accent(command: Str) -> Str? {
  "`"  => "\u{300}"
  "'"  => "\u{301}"
  "^"  => "\u{302}"
  "~"  => "\u{303}"
  "="  => "\u{304}"
  "u"  => "\u{306}"
  "."  => "\u{307}"
  "\"" => "\u{308}"
  "r"  => "\u{30a}"
  "H"  => "\u{30b}"
  "v"  => "\u{30c}"
  "d"  => "\u{323}"
  "c"  => "\u{327}"
  "k"  => "\u{328}"
  "b"  => "\u{331}"
  else => none
}

// A command that isn't known is left as its name, so that no word of a title goes missing.
table symbol(command: Str) -> Text {
  "aa"                                => "å"
  "AA"                                => "Å"
  "ae"                                => "æ"
  "AE"                                => "Æ"
  "dh"                                => "ð"
  "DH"                                => "Ð"
  "dj"                                => "đ"
  "DJ"                                => "Đ"
  "i"                                 => "ı"
  "j"                                 => "ȷ"
  "l"                                 => "ł"
  "L"                                 => "Ł"
  "ng"                                => "ŋ"
  "NG"                                => "Ŋ"
  "o"                                 => "ø"
  "O"                                 => "Ø"
  "oe"                                => "œ"
  "OE"                                => "Œ"
  "ss"                                => "ß"
  "th"                                => "þ"
  "TH"                                => "Þ"
  "textquoteleft"                     => "‘"
  "textquoteright"                    => "’"
  "textquotedblleft"                  => "“"
  "textquotedblright"                 => "”"
  "textquotesingle"                   => "'"
  "textquotedbl"                      => "\""
  "guillemotleft"                     => "«"
  "guillemotright"                    => "»"
  "textendash"                        => "–"
  "textemdash"                        => "—"
  "ldots" or "dots" or "textellipsis" => "…"
  "textbar"                           => "|"
  "textless"                          => "<"
  "textgreater"                       => ">"
  "textbackslash"                     => "\\"
  "textunderscore"                    => "_"
  "textasciitilde"                    => "~"
  "textasciicircum"                   => "^"
  "textasteriskcentered"              => "*"
  "textbraceleft"                     => "\{"
  "textbraceright"                    => "}"
  "textdollar"                        => "$"
  "textsterling" or "pounds"          => "£"
  "textsection" or "S"                => "§"
  "textparagraph" or "P"              => "¶"
  "textdagger" or "dag"               => "†"
  "textbullet"                        => "•"
  "textperiodcentered"                => "·"
  "textdegree"                        => "°"
  "textcopyright" or "copyright"      => "©"
  "textregistered"                    => "®"
  "texttrademark"                     => "™"
  "textexclamdown"                    => "¡"
  "textquestiondown"                  => "¿"
  "," or ";" or "\\"                  => " "
  else                                => command
}

// These only change how the words look.
const formatting: [Str] = [
  "emph", "textit", "textbf", "textsc", "textsl", "textrm", "textsf", "texttt", "textup", "textmd",
  "textnormal", "textsuperscript", "textsubscript", "mbox", "mathrm", "mathit", "mathbf", "url",
  "em", "it", "bf", "sc", "sl", "rm", "sf", "tt", "itshape", "bfseries", "scshape", "upshape",
  "relax", "-", "/",
]

expect from_latex(`M{\"u}ller \& Garc\'{\i}a, Fran\c cois, {\O}re`)
  == "Müller & García, François, Øre"

expect from_latex(`The \emph{{DNA}}  years,~1950--53\`) == "The DNA years, 1950–53"
