import ../rules/fixtures { work }
import ../rules/printed { paper_of }
import ../rules/style { Style }

// The book has no publisher, so the preview would prompt for one.
fn short_paper(chosen: Style) -> Paper {
  tides = work("ng", :book, "Ng, Al", [(:title, "Tides"), (:year, "2020")])
  paper_of(chosen, "# Wet\nFog & mist [@ng, 4]. Dew [@ng, 4].", [tides])
}

// The words of some XML, with signs for the tags that matter.
fn readable(xml: Str) -> Text {
  xml.split('<')
    .list()
    .map(chunk => {
      (tag, words) = chunk.cut('>')
      match tag {
        "/w:p" => "¶"
        "w:i/" => "*"
        "w:tab/" => "→"
        _ if tag.starts_with("w:footnoteReference") => "^{tag.split('\'').list()[1]}"
        else => "{words else ""}"
      }
    })
    .join("")
}

test "notes become footnotes, and the bibliography has no prompts" {
  finished = short_paper(:footnote)
  expect readable(body(finished))
    == "Wet¶Fog &amp; mist.^1 Dew.^2¶Bibliography¶Ng, Al. *Tides. 2020.¶"
  expect finished.notes().map(it => readable(footnote(it)))
    == [" Al Ng, *Tides (2020), 4.¶", " Ibid.¶"]
  expect write(finished).contains("<w:footnote w:id='2'>")
}

test "numbered references keep their numbers" {
  expect readable(body(short_paper(:numbered)))
    .ends_with("Dew [1, p. 4].¶References¶[1]→A. Ng, *Tides. 2020.¶")
}
