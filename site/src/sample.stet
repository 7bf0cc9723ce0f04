// What a first visit shows. Its sources were chosen to need initials and year letters, and one has
// been left without its publisher.
import ./rules/library { Library }
import ./rules/project { Project }
import ./rules/keys { CiteKey }
import ./rules/source { Author, Detail, Source }

const essay: Str = embed "sample_essay.txt"

pub fn sample_project() -> Project {
  var shelf = Library()
  for added in sources() { _ = shelf.add(added) }
  Project { essay, library: shelf }
}

fn sources() -> List<Source> {
  watson = person("James D.", "Watson")
  crick = person("Francis H. C.", "Crick")
  proceedings = "Proceedings of the Royal Society A"
  [
    article("helix", [watson, crick], "Molecular Structure of Nucleic Acids", Printed {
      year: 1953,
      volume: 171,
      pages: "737-738",
    }),
    article(
      "genetical",
      [watson, crick],
      "Genetical Implications of the Structure of Deoxyribonucleic Acid",
      Printed { year: 1953, volume: 171, pages: "964-967" },
    ),
    article(
      "wilkins",
      [
        person("Maurice H. F.", "Wilkins"), person("Alexander R.", "Stokes"),
        person("Herbert R.", "Wilson"),
      ],
      "Molecular Structure of Deoxypentose Nucleic Acids",
      Printed { year: 1953, volume: 171, pages: "738-740" },
    ),
    article(
      "franklin",
      [person("Rosalind E.", "Franklin"), person("Raymond G.", "Gosling")],
      "Molecular Configuration in Sodium Thymonucleate",
      Printed { year: 1953, volume: 171, pages: "740-741" },
    ),
    article(
      "father",
      [person("William Henry", "Bragg")],
      "The Reflection of X-rays by Crystals (II)",
      Printed { journal: proceedings, year: 1913, volume: 89, pages: "246-248" },
    ),
    article(
      "son",
      [person("William Lawrence", "Bragg")],
      "The Structure of Some Crystals as Indicated by Their Diffraction of X-rays",
      Printed { journal: proceedings, year: 1913, volume: 89, pages: "248-277" },
    ),
    article(
      "cobb",
      [person("Matthew", "Cobb"), person("Nathaniel", "Comfort")],
      "What Rosalind Franklin Truly Contributed to the Discovery of DNA's Structure",
      Printed { year: 2023, volume: 616, pages: "657-660" },
    ),
    book(
      "watson",
      watson,
      "The Double Helix: A Personal Account of the Discovery of the Structure of DNA",
      "Atheneum",
      1968,
    ),
    book("maddox", person("Brenda", "Maddox"), "Rosalind Franklin: The Dark Lady of DNA", "", 2002),
    book("sayre", person("Anne", "Sayre"), "Rosalind Franklin and DNA", "W. W. Norton", 1975),
  ]
}

type Printed { journal: Str = "Nature", year: Int, volume: Int, pages: Str }

fn person(given: Str, family: Str) -> Author { Author { family, given } }

fn book(key: CiteKey, author: Author, title: Str, publisher: Str, year: Int) -> Source {
  var details = Map<Detail, Text>()
  details[:title] = title
  details[:publisher] = publisher
  details[:year] = "{year}"
  Source { key, kind: :book, authors: [author], details }
}

fn article(key: CiteKey, authors: List<Author>, title: Str, printed: Printed) -> Source {
  var details = Map<Detail, Text>()
  details[:title] = title
  details[:journal] = printed.journal
  details[:year] = "{printed.year}"
  details[:volume] = "{printed.volume}"
  details[:pages] = printed.pages
  Source { key, kind: :article, authors, details }
}
