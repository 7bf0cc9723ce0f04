// The three citation styles, and what each one writes for a single source.
import ./naming { Named }
import ./rich { Rich, upright }
import ./styles/author_date
import ./styles/footnote
import ./styles/numbered

pub table Style | label: Str    | list_heading: Str | model: Str {
  author_date   | "Author–date" | "References"      | "APA"
  numbered      | "Numbered"    | "References"      | "IEEE"
  footnote      | "Footnotes"   | "Bibliography"    | "Chicago"
}

// `number` is the source's position in the bibliography, counted from 1.
pub fn Style.first_citation(self, work: Named, number: Int) -> Rich {
  if self == :footnote { footnote.full_note(work) } else { @later_citation(work, number) }
}

pub fn Style.later_citation(self, work: Named, number: Int) -> Rich {
  match self {
    :author_date => author_date.label(work)
    :numbered => upright("{number}")
    :footnote => footnote.short_note(work)
  }
}

pub fn Style.reference(self, work: Named) -> Rich {
  match self {
    :author_date => author_date.reference(work)
    :numbered => numbered.reference(work)
    :footnote => footnote.reference(work)
  }
}
