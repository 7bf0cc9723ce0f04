// Finds the stars that give emphasis. They come in pairs, and any other star is one of the words,
// as in "5*3" or "*p < .05".
import unicode
import ./mentions { bracketed }

// Bold takes two stars, and italics take one.
pub data Switch { is_bold: Bool, is_on: Bool }

// The stars in a row, from `start` to `end`.
data Run { start: Int, end: Int }

// Returns each switch in a paragraph, by its position. One that ends emphasis is paired with the
// nearest that could begin it.
pub fn find_switches(text: Str) -> Map<Int, Switch> {
  var switches = Map<Int, Switch>()
  runs = find_runs(text)
  for is_bold in [true, false] {
    var opener: Int? = none
    for run in runs {
      size = run.end - run.start
      if size != 3 and size != (if is_bold { 2 } else { 1 }) { continue }
      at = if is_bold { run.start } else { run.end - 1 }
      if opener is some(opened) and run.can_close(text, opened) {
        switches[opened] = Switch { is_bold, is_on: true }
        switches[at] = Switch { is_bold, is_on: false }
        opener = none
      } else if run.can_open(text) {
        opener = at
      }
    }
  }

  switches
}

// This passes over escaped stars, and those in a citation or an aside.
fn find_runs(text: Str) -> List<Run> {
  var runs = List<Run>(), at = 0
  while at < text.size {
    if text[at] == '*' and text.get(at - 1) != '\\' {
      start = at
      at = text.bytes.skip(start, ascii_set("*"))
      runs.push(Run { start, end: at })
    } else if bracketed(text, at) is some(inside) and (inside.has('@') or text.get(at - 1) == '^') {
      at += inside.size + 2
    } else {
      at += 1
    }
  }

  runs
}

fn Run.can_open(self, text: Str) -> Bool {
  (before, after) = @neighbors(text)
  if not unicode.is_word_char(before) { return not after.is_space() }
  unicode.is_letter(after) and @is_followed_in_its_word(text)
}

fn Run.can_close(self, text: Str, opened: Int) -> Bool {
  (before, after) = @neighbors(text)
  if before.is_space() or (before.is_digit() and after.is_digit()) { return false }
  if not unicode.is_word_char(after) or not text[opened..@start].has(' ') { return true }

  // It closes in "*New Yorker*s", but the first star of "un*happi*ness" is left to open.
  unicode.is_word_char(before) and not @is_followed_in_its_word(text)
}

fn Run.is_followed_in_its_word(self, text: Str) -> Bool { text[@end..].cut(' ').0.has('*') }

fn Run.neighbors(self, text: Str) -> (Char, Char) {
  var before = text[..@start], after = text[@end..]
  (before.next_back() else ' ', after.next_char() else ' ')
}
