// Lemmas about giving the same reports in another way.
part of history

// Their order, their paths and how often each is given may all differ.
pub spec fn are_same_reports(a: [Report], b: [Report]) -> Bool {
  every contents: List<u8> {
    a.any(each => each.contents == contents) == b.any(each => each.contents == contents)
  }
}

pub proof fn same_reports_give_the_same_history(
  a: [Report],
  b: [Report],
  naming: Pattern,
  typed: Input,
) {
  require are_same_reports(a, b)

  claim if History(a, naming, typed) returns past { identical(History(b, naming, typed), past) }

  ascending_lists_agree(distinct_contents(a), distinct_contents(b))
}

spec fn is_ascending(items: [List<u8>]) -> Bool {
  every later in 0..items.size {
    every at in 0..later { items[at] < items[later] }
  }
}

proof fn ascending_lists_agree(a: [List<u8>], b: [List<u8>]) {
  require is_ascending(a), is_ascending(b)
  require a.all(item => b.has(item)), b.all(item => a.has(item))
  claim identical(a, b)

  if a.size > 0 and b.size > 0 { ascending_lists_agree(a[1..], b[1..]) }
}
