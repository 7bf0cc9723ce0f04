import ../rules/parse { parse_essay }

test "each example is read as the help says" {
  typed = parse_essay(examples.map(it => it.0).join("\n"))
  expect typed.citations().map(it => (it.mentions.size, it.is_narrative, it.mentions[0].locator))
    == [
      (1, false, :whole), (1, false, :pages("12–14")), (2, false, :whole), (1, true, :whole),
      (1, true, :pages("12")), (1, false, :pages("12")),
    ]
  expect typed.mentions().filter(it => it.has_minus) == typed.citations()[5].mentions
  expect typed.blocks[6].inlines[0] is :aside(_)
  expect typed.blocks[7..10].map(it => it.kind) == [:title, :heading, :quotation]
}
