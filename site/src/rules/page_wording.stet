// How pages are printed, whether they're a citation's or a source's own.
import ./page_joiners { Joiner }

pub fn printed_pages(pages: Str) -> Text { without_empty_ranges(with_en_dashes(pages)) }

// A section's page, such as A-4, isn't a range.
fn with_en_dashes(pages: Str) -> Text {
  if pages.bytes is ['A'..='Z', '-', ..] and pages[2..].parse_digits(10) is not none {
    return pages
  }

  pages.replace("--", "-").replace(" - ", "-").replace("-", "–")
}

// "12–12" is just page 12, wherever it is in a list or a choice. So those are taken apart first.
fn without_empty_ranges(pages: Str) -> Text {
  for joiner in Joiner.all {
    if joiner.meaning == :range { continue }
    items = pages.split_text(joiner.sign)
    if items.size > 1 {
      return items.map(it => without_empty_ranges(it)).join(joiner.sign)
    }
  }

  for joiner in Joiner.all {
    if joiner.meaning != :range { continue }
    (first, some(last)) = pages.cut_text(joiner.sign) else continue
    if not last.is_blank() and first.trim() == last.trim() { return first.trim_end() }
  }

  pages
}

// Takes pages as `printed_pages` gives them.
pub fn with_page_label(pages: Str) -> Text {
  "{if Joiner.all.any(it => makes_several(it, pages)) { "pp." } else { "p." }} {pages}"
}

fn makes_several(joiner: Joiner, pages: Str) -> Bool {
  if joiner.meaning == :choice or not pages.contains(joiner.sign) { return false }

  // In "12 and p. 15", the second page has a label of its own.
  not (joiner.is_word() and pages.contains("p. "))
}
