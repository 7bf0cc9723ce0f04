import ./fixtures { jumble_of }

// A bar stands for the caret.
fn moved(typed: Str, after: Str) -> Text {
  caret = moved_caret(typed.replace("|", ""), after, typed.cut('|').0.size)
  "{after[..caret]}|{after[caret..]}"
}

test moved {
  "@n|g says", "@tides says"          => "@tides| says"
  "@n|g @ito", "@ng @salt"            => "@n|g @salt"
  "One tw|o. Three.", "One 2. Three." => "One 2|. Three."
  "é|è.", "ѩѨ."                       => "ѩѨ|."
  "|", "A backup."                    => "A backup.|"
  "One| two", ""                      => "|"
}

// `KEY` is the key that changes.
const scraps: [Str] = ["@KEY ", "[@KEY, 4]", "@KEY/@KEY.", " me@ng ", "[@ng-2]", "so ", "é🌊", "\n"]

test "a change of key leaves the caret between the same words" (head: List<u8>, tail: List<u8>) {
  typed = "{jumble_of(scraps, head)}{each("", "@KEY", "[@KEY")}| {jumble_of(scraps, tail)}"
  for key in ["n", "ng2020", "ong", "tides"] {
    expected = typed.replace("KEY", key)
    expect moved(typed.replace("KEY", "ng"), expected.replace("|", "")) == expected
  }
}

test "so does any other edit on one side of it" (kept: List<u8>, cut: List<u8>, added: List<u8>) {
  (same, before, after) =
    (jumble_of(scraps, kept), jumble_of(scraps, cut), jumble_of(scraps, added))
  for frame in ["{same}EDIT One| two {same}", "{same}One| two EDIT{same}"] {
    expected = frame.replace("EDIT", after)
    expect moved(frame.replace("EDIT", before), expected.replace("|", "")) == expected
  }
}
