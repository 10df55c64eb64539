import ./helpers { section_of }
import ./writing { outline }

test "provisions are cited in reading order" {
  inner = [outline("a", subsections: [outline("1")]), outline("b")]
  section = section_of(outline("7", subsections: inner))
  expect section.descendants(top).map(id => "{section.citation(id)}")
    == ["7", "7(a)", "7(a)(1)", "7(b)"]
}

fn nested(levels: Int) -> Text {
  outline("a", subsections: if levels > 1 { [nested(levels - 1)] } else { [] })
}

expect section_of(nested(16)).descendants(top).size == 16
expect section_of(nested(17)) fails json.Error { .. }
