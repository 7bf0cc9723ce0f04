// Decides how far a footnote may shorten a mention, given the notes before it.
import ./essay { Locator, Mention }

// `ibid` holds the place that still has to be printed, or `whole` if there is none to print.
pub type Form = full | short | ibid(Locator)

// `earlier` has the mentions in each earlier note, and `so_far` those before this one in its own.
pub fn form_of(mention: Mention, earlier: [List<Mention>], so_far: [Mention]) -> Form {
  spec previous = if earlier.is_empty() { [] } else { earlier[earlier.size - 1][..] }
  spec cites_it_alone = previous.size > 0 and every other in previous { other.key == mention.key }

  // A note says ibid. only when the previous note cites that source alone, and only before it has
  // cited anything else, which the reader would take it to mean.
  claim if result is :ibid(_) { cites_it_alone and so_far.is_empty() }

  // A reader is never sent to the wrong page. An ibid. without one means the previous note's.
  claim if result is :ibid(shown) {
    if shown == :whole {
      every other in previous { other.locator == mention.locator }
    } else {
      shown == mention.locator
    }
  }

  // It does say ibid. there, unless that would lend a page to a mention that has none.
  claim if cites_it_alone and so_far.is_empty() and result is not :ibid(_) {
    mention.locator == :whole and any other in previous { other.locator != :whole }
  }

  // A source is given in full the first time, and only then.
  claim (result == :full)
    == ((every other in so_far { other.key != mention.key }) and every note in earlier {
      every other in note { other.key != mention.key }
    })

  if not cites(so_far, mention.key) and not earlier.any(note => cites(note, mention.key)) {
    return :full
  }

  last = earlier.last() else return :short
  if not so_far.is_empty() or last.is_empty() or last.any(it => it.key != mention.key) {
    return :short
  }

  if last.all(it => it.locator == mention.locator) { return :ibid(:whole) }
  if mention.locator == :whole { :short } else { :ibid(mention.locator) }
}

fn cites(note: [Mention], key: Str) -> Bool { note.any(it => it.key == key) }
