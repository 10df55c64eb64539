fn outline(text: Str) -> Outline { json.decode<Outline>(text.replace("'", "\"")) }

test "provisions are cited in reading order" {
  section = Section(
    outline(
      "\{'label':'7','subsections':[\{'label':'a','subsections':[\{'label':'1'}]},\{'label':'b'}]}"
    )
  )
  expect section.descendants(top).map(id => "{section.citation(id)}")
    == ["7", "7(a)", "7(a)(1)", "7(b)"]
}

fn nested(levels: Int) -> Text {
  `{'label':'a','subsections':[`.repeat(levels) + "]}".repeat(levels)
}

expect Section(outline(nested(16))).descendants(top).size == 16
expect outline(nested(17)) fails json.Error { .. }
