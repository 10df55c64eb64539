fn starts(text: Str, phrase: Str) -> List<Int> {
  find_all(text, phrase).map(span => Int(span.from))
}

expect find_all("a fee, a fee", "fee") == [Span { from: 2, to: 5 }, Span { from: 9, to: 12 }]
expect starts("a 30-day term", "30") == [2]
expect starts("boats; and", "; and") == [5]
expect starts("pay $5, or $5.", "$5") == [4, 11]

test "part of a word or a number isn't a match" {
  expect starts("coffee fees Fee", "fee") == []
  expect starts("$50 $5,000 $5.50", "$5") == []
  expect starts("2.5 percent", "5 percent") == []
  expect starts("café", "caf") == []
  expect starts("cafe\u{301}", "cafe") == []
}

test "overlapping matches all count" { expect starts("had had had", "had had") == [0, 4] }
