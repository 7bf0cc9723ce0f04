// The order in which author-date prints the mentions of one citation.
import ./bibliography { Bibliography }
import ./essay { Citation, Mention }

// Sorts them as the bibliography is, and gives an exact repeat once, with a minus only if both have
// one. But words such as "but see" only make sense in the order that they were written, and so do
// remarks and a date that has no name.
pub fn in_listed_order(listed: Bibliography, citation: Citation) -> List<Mention> {
  claim every mention in citation.mentions {
    result.has(mention) or result.has(mention.without_minus())
  }

  claim every mention in result { citation.mentions.has(mention) }

  mentions = citation.mentions
  if citation.has_joining_words() { return mentions }

  var ordered = List<Mention>()
  for mention in mentions {
    bare = mention.without_minus()
    ordered.push_unique(if mentions.has(bare) { bare } else { mention })
  }

  if mentions.all(it => it.prefix.is_empty() and not it.has_minus) {
    ordered.sort_by(it => listed.entry(it.key)?.number else Int.max_value())
  }

  if with_remarks(ordered) == with_remarks(mentions) { ordered } else { mentions }
}

fn with_remarks(mentions: [Mention]) -> List<Mention> {
  mentions.filter(it => not it.remark.is_empty())
}
