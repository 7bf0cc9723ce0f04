// Collapses runs of reference numbers, so that 1, 2, 3, 5 is written "1–3, 5".
part proofs/ranges

data Run { low: Int, high: Int }

// `numbers` may be in any order, and may repeat.
fn runs(numbers: [Int]) -> List<Run> {
  // The runs take in every number that was cited, and never one that wasn't.
  claim every number in numbers {
    any run in result { run.low <= number <= run.high }
  }

  claim every run in result {
    run.low <= run.high and every number in run.low..=run.high { numbers.has(number) }
  }

  // They're in order, and no two could be joined.
  claim every i in 1..result.size { result[i - 1].high + 1 < result[i].low }

  sorted = numbers.sorted()
  var found = List<Run>()
  for at, number in sorted {
    invariant if at == 0 {
      found.is_empty()
    } else {
      found.size > 0 and found[found.size - 1].high == sorted[at - 1]
    }

    invariant every done in sorted[..at] {
      any run in found { run.low <= done <= run.high }
    }

    invariant every run in found {
      run.low <= run.high and every inside in run.low..=run.high { numbers.has(inside) }
    }

    if edit found.last() is some(last) and number <= last.high + 1 {
      last.high = number
    } else {
      found.push(Run { low: number, high: number })
    }
  }

  found
}

// Whether a reader finds `number` in printed text such as "1–3, 5".
pub spec fn takes_in(printed: [u8], number: Int) -> Bool {
  opaque
  any item in printed.filter(it => it != ' ').parts(',') { item_takes_in(item, number) }
}

// An item is "5" or "1–3".
spec fn item_takes_in(item: [u8], number: Int) -> Bool {
  dash = "–".bytes
  (first, some(rest)) = item.cut(dash[0]) else return parsed_int(item) == number
  rest.starts_with(dash[1..])
    and parsed_int(first) is some(low)
    and parsed_int(rest[dash.size - 1..]) is some(high)
    and low <= number <= high
}

pub fn collapsed(numbers: [Int]) -> Text {
  // What's printed takes in every number that was cited, and never one that wasn't.
  claim every number: Int { takes_in(result, number) == numbers.has(number) }

  items = runs(numbers).map(written)
  proof list_reads_back(items)
  items.join(", ")
}

// The same, but no number is moved ahead of one that was cited before it.
pub fn collapsed_in_order(numbers: [Int]) -> Text {
  claim every number: Int { takes_in(result, number) == numbers.has(number) }

  var stretches = List<Text>(), start = 0
  for end in 1..numbers.size + 1 {
    invariant 0 <= start < end and (end <= numbers.size or start == numbers.size)
    invariant every number: Int {
      (any stretch in stretches { takes_in(stretch, number) }) == numbers[..start].has(number)
    }

    if end < numbers.size and numbers[end - 1] <= numbers[end] { continue }
    stretches.push(collapsed(numbers[start..end]))
    start = end
  }

  proof list_reads_back(stretches)
  stretches.join(", ")
}

fn written(run: Run) -> Text {
  proved require run.low <= run.high
  claim every number: Int { takes_in(result, number) == (run.low <= number <= run.high) }

  proof single_reads_back(run.low)
  proof single_reads_back(run.high)
  proof pair_reads_back(signed_decimal(run.low), signed_decimal(run.high))
  proof range_reads_back(run.low, run.high)
  match run.high - run.low {
    0 => "{run.low}"
    1 => "{run.low}, {run.high}"
    else => "{run.low}–{run.high}"
  }
}

expect collapsed([5, 3, 1, 2, 2]) == "1–3, 5"
expect collapsed([1, 2, 9, 10, 11, 12]) == "1, 2, 9–12"
expect collapsed([4, 4]) == "4"
expect collapsed([]) == ""
expect collapsed_in_order([5, 1, 2, 2, 3, 1]) == "5, 1–3, 1"
