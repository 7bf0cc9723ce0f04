// Keeps a caret between the same words when the essay changes from outside its field. Positions are
// counted in bytes.
import ./keys { key_end }

// The change may be to any number of keys, or else to one stretch of the text. A caret that was
// inside what changed goes to its end.
pub fn moved_caret(before: Str, after: Str, caret: Int) -> Int {
  if caret == before.size { return after.size }

  var from = 0, to = 0
  while from < caret {
    if after.get(to) != before[from] { return after.size - shared_ending(before[caret..], after) }
    from += 1
    to += 1
    if before[from - 1] != '@' { continue }

    (old_end, new_end) = (key_end(before, from), key_end(after, to))
    if before[from..old_end] != after[to..new_end] { (from, to) = (old_end, new_end) }
  }

  to
}

fn shared_ending(a: Str, b: Str) -> Int {
  var rest_of_a = a, rest_of_b = b, size = 0
  while rest_of_a.next_back() is some(letter) and rest_of_b.next_back() == letter {
    size = a.size - rest_of_a.size
  }

  size
}
