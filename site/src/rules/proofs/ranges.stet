// Lemmas on reading printed numbers back.
part of ranges

proof fn item_stands_alone(item: [u8]) {
  require every byte in item { byte is not ' ' | ',' }
  claim every number: Int { takes_in(item, number) == item_takes_in(item, number) }

  parts_one(item, ',')
}

proof fn single_reads_back(single: Int) {
  claim every number: Int {
    takes_in(signed_decimal(single), number) == (number == single)
  }

  item_stands_alone(signed_decimal(single))
}

proof fn range_reads_back(low: Int, high: Int) {
  spec range = signed_decimal(low) + "–".bytes + signed_decimal(high)
  claim every number: Int { takes_in(range, number) == (low <= number <= high) }

  item_stands_alone(range)
  cut_join(signed_decimal(low), "–".bytes[0], "–".bytes[1..] + signed_decimal(high))
}

proof fn pair_reads_back(first: [u8], last: [u8]) {
  claim every number: Int {
    takes_in(first + ", ".bytes + last, number)
      == (takes_in(first, number) or takes_in(last, number))
  }

  spec before = first.filter(it => it != ' ')
  spec after = last.filter(it => it != ' ')
  prove (first + ", ".bytes + last).filter(it => it != ' ') == before + [','] + after
}

proof fn list_reads_back(items: [Text]) {
  claim every number: Int {
    takes_in(items.join(", "), number) == any item in items { takes_in(item, number) }
  }

  if items.size > 1 {
    list_reads_back(items[..items.size - 1])
    pair_reads_back(items[..items.size - 1].join(", "), items[items.size - 1])
  }
}
