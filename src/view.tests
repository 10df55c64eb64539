import ./helpers { bill_of, code_of, mooring, repeal_b }

const harbor: List<Text> = [
  `{"label":"9","text":"See section 7(b)."}`,
  `{"label":"8","text":"See sections 7(a) and 7(z)."}`,
  mooring,
  `{"label":"6","text":"See section 8."}`,
]

fn affected(instructions: [Str]) -> List<SectionView> {
  enactment = Enactment(code_of(harbor.map(outline => outline[..])), [bill_of("HB1", instructions)])
  enactment.sections_in_reach().filter_map(number => if_affected(enactment, number))
}

fn numbers(instructions: [Str]) -> Text {
  affected(instructions).map(shown => shown.section).join(" ")
}

test "a bill affects the sections that it names, and those whose references it breaks" {
  expect numbers([]) == ""
  expect numbers([repeal_b]) == "9 7"
  expect numbers([`{"op":"repeal","target":{"cite":"8"}}`]) == "8 6"
}

test "a section that the code lacks comes last, with what became of its instructions" {
  shown = affected([
    `{"op":"repeal","target":{"cite":"2"}}`,
    `{"op":"add_section","section":{"label":"1","text":"Boats float."}}`,
    `{"op":"repeal","target":{"cite":"6"}}`,
  ])

  expect shown.map(each => "{each.section}: {each.provisions.size} {each.unapplied.size}")
    == ["6: 1 0", "2: 0 1", "1: 1 0"]
}

test "a section looks the same by itself as in its bill's preview" {
  instructions = [repeal_b, `{"op":"strike","target":{"cite":"8","words":"7(a)"},"insert":"7(b)"}`]
  code = code_of(harbor.map(outline => outline[..]))
  for shown in affected(instructions) {
    enactment = Enactment.around(code, [bill_of("HB1", instructions)], shown.section)
    expect of_section(enactment, shown.section) == shown
  }
}
