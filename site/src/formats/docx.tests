import ../rules/fixtures { library_of, work }
import ../rules/parse { parse_essay }
import ../rules/promises { finished_paper }
import ../rules/style { Style }

fn set_in(chosen: Style) -> Paper {
  typed = parse_essay("# Wet\nFog & mist [@ng, 4]. Dew [@ng, 4].")
  shelf = library_of([work("ng", :book, "Ng, Al", [(:title, "Tides"), (:year, "2020")])])
  finished_paper(typed, chosen, shelf)
}

// The words of some XML, with signs for the tags that matter.
fn readable(xml: Str) -> Text {
  xml.split('<')
    .list()
    .map(chunk => {
      (tag, words) = chunk.cut('>')
      match tag {
        "/w:p" => "¶"
        "w:i/" => "*"
        "w:tab/" => "→"
        _ if tag.starts_with("w:footnoteReference") => "^{tag.split('\'').list()[1]}"
        else => "{words else ""}"
      }
    })
    .join("")
}

test "notes become footnotes, and the bibliography has no prompts" {
  finished = set_in(:footnote)
  expect readable(body(finished))
    == "Wet¶Fog &amp; mist.^1 Dew.^2¶Bibliography¶Ng, Al. *Tides. 2020.¶"
  expect finished.notes().map(it => readable(footnote(it)))
    == [" Al Ng, *Tides (2020), 4.¶", " Ibid.¶"]
  expect write(finished).contains("<w:footnote w:id='2'>")
}

test "numbered references keep their numbers" {
  expect readable(body(set_in(:numbered)))
    .ends_with("Dew [1, p. 4].¶References¶[1]→A. Ng, *Tides. 2020.¶")
}
