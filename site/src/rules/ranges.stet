// Collapses runs of reference numbers, so that 1, 2, 3, 5 is written "1–3, 5".

data Run { low: Int, high: Int }

// `numbers` may be in any order, and may repeat.
fn runs(numbers: [Int]) -> List<Run> {
  // The runs take in every number that was cited, and never one that wasn't.
  claim every number in numbers {
    any run in result { run.low <= number <= run.high }
  }

  claim every run in result {
    run.low <= run.high and every number in run.low..=run.high { numbers.has(number) }
  }

  // They're in order, and no two could be joined.
  claim every i in 1..result.size { result[i - 1].high + 1 < result[i].low }

  sorted = numbers.sorted()
  var found = List<Run>()
  for at, number in sorted {
    invariant if at == 0 {
      found.is_empty()
    } else {
      found.size > 0 and found[found.size - 1].high == sorted[at - 1]
    }

    invariant every done in sorted[..at] {
      any run in found { run.low <= done <= run.high }
    }

    invariant every run in found {
      run.low <= run.high and every inside in run.low..=run.high { numbers.has(inside) }
    }

    if edit found.last() is some(last) and number <= last.high + 1 {
      last.high = number
    } else {
      found.push(Run { low: number, high: number })
    }
  }

  found
}

pub fn collapsed(numbers: [Int]) -> Text { runs(numbers).map(written).join(", ") }

// The same, but no number is moved ahead of one that was cited before it.
pub fn collapsed_in_order(numbers: [Int]) -> Text {
  var stretches = List<Text>(), start = 0
  for end in 1..=numbers.size {
    if end < numbers.size and numbers[end - 1] <= numbers[end] { continue }
    stretches.push(collapsed(numbers[start..end]))
    start = end
  }

  stretches.join(", ")
}

fn written(run: Run) -> Text {
  match run.high - run.low {
    0 => "{run.low}"
    1 => "{run.low}, {run.high}"
    else => "{run.low}–{run.high}"
  }
}

expect collapsed([5, 3, 1, 2, 2]) == "1–3, 5"
expect collapsed([1, 2, 9, 10, 11, 12]) == "1, 2, 9–12"
expect collapsed([4, 4]) == "4"
expect collapsed([]) == ""
expect collapsed_in_order([5, 1, 2, 2, 3, 1]) == "5, 1–3, 1"
