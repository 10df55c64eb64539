fn by(instruction: Int) -> Source { Source { bill: "HB1", instruction } }

test "a replacement is shown after what it strikes" {
  var markup = Markup("The fee is $5.")
  markup.replace(Span { from: 11, to: 13 }, "$10", by(1))
  expect markup.text() == "The fee is $10."
  expect markup.runs == [
    Run { text: "The fee is " },
    Run { text: "$5", struck_by: by(1) },
    Run { text: "$10", inserted_by: by(1) },
    Run { text: "." },
  ]
}

test "text that is inserted and then struck keeps both marks, and is struck only once" {
  var markup = Markup("ab")
  markup.replace(Span { from: 0, to: 1 }, "xy", by(1))
  markup.replace(Span { from: 1, to: 3 }, "", by(2))
  markup.strike_all(by(3))
  expect markup.runs == [
    Run { text: "a", struck_by: by(1) },
    Run { text: "x", inserted_by: by(1), struck_by: by(3) },
    Run { text: "y", inserted_by: by(1), struck_by: by(2) },
    Run { text: "b", struck_by: by(2) },
  ]
}

test "markup agrees with plain text" (supplied: Text, edits: List<(u8, u8, Text)>) {
  var markup = Markup(supplied), plain = copy supplied
  for (a, b, insertion) in edits {
    from = plain.first_bytes(min(a, b)).size
    to = plain.first_bytes(max(a, b)).size
    markup.replace(Span { from, to }, insertion, by(1))
    plain = "{plain[..from]}{insertion}{plain[to..]}"
    expect markup.text() == plain
  }

  expect markup.runs.filter(run => run.inserted_by is none).map(run => run.text).join("")
    == supplied
  expect markup.runs.all(run => not run.text.is_empty())
}
