import ./essay { Mention }
import ./fixtures { book, having, library_of, work }

fn flagged(sources: [Source]) -> List<Problem> {
  listed = Bibliography(:numbered, library_of(sources), sources.map(it => Mention { key: it.key }))
  find_problems([], listed, []).filter(it => it is :typed_twice(_, _))
}

test "another volume isn't flagged as typed twice, but a second copy of either is" {
  volumes = [("a", "1"), ("b", "2"), ("c", "2"), ("d", "")].map(
    it => having(book(it.0, "Roy", "2001"), volume: it.1)
  )
  expect flagged(volumes[..2]).is_empty()
  expect flagged(volumes) == [:typed_twice("c", "b"), :typed_twice("d", "a")]
}

test "an edited book is compared by its editors" {
  edited = [("a", "Ito"), ("b", "Roy"), ("c", "Ito")].map(
    it => having(book(it.0, "", "2001"), editors: it.1)
  )
  expect flagged(edited + [book("d", "Roy", "2001"), book("e", "", "2001")])
    == [:typed_twice("c", "a"), :typed_twice("d", "b")]
}

test "articles that differ only in their volumes are still flagged" {
  articles = [("a", "1"), ("b", "2")].map(it => work(it.0, :article, "Roy", [(:volume, it.1)]))
  expect flagged(articles) == [:typed_twice("b", "a")]
}
