import ./helpers { add_b, bill_of, code_of, mooring, renumber, repeal_b, replace_words }

const harbor: List<Text> = [
  `{"label":"9","text":"See section 7(b)."}`,
  `{"label":"8","text":"See sections 7(a) and 7(z)."}`,
  mooring,
  `{"label":"6","text":"See section 8."}`,
]

fn previewed(outlines: [Str], instructions: [Str]) -> List<SectionView> {
  enactment = Enactment(code_of(outlines), bill_of("HB1", instructions))
  enactment.sections_in_reach().filter_map(number => if_affected(enactment, number))
}

fn affected(instructions: [Str]) -> List<SectionView> {
  previewed(harbor.map(outline => outline[..]), instructions)
}

fn numbers(instructions: [Str]) -> Text {
  affected(instructions).map(shown => shown.section).join(" ")
}

test "a bill affects the sections that it names, and those whose references it breaks" {
  expect numbers([]) == ""
  expect numbers([repeal_b]) == "9 7"
  expect numbers([`{"op":"repeal","target":{"cite":"8"}}`]) == "8 6"
}

test "a section that the code lacks comes last, with what became of its instructions" {
  shown = affected([
    `{"op":"repeal","target":{"cite":"2"}}`,
    `{"op":"add_section","section":{"label":"1","text":"Boats float."}}`,
    `{"op":"repeal","target":{"cite":"6"}}`,
  ])

  expect shown.map(each => "{each.section}: {each.provisions.size} {each.unapplied.size}")
    == ["6: 1 0", "2: 0 1", "1: 1 0"]
}

test "a section looks the same by itself as in its bill's preview" {
  instructions = [repeal_b, `{"op":"strike","target":{"cite":"8","words":"7(a)"},"insert":"7(b)"}`]
  code = code_of(harbor.map(outline => outline[..]))
  for shown in affected(instructions) {
    enactment = Enactment.around(code, bill_of("HB1", instructions), shown.section)
    expect of_section(enactment, shown.section) == shown
  }
}

test "replacing a section's number leaves a hyphenated one alone" {
  shown = previewed(
    [
      `{"label":"1","text":"See section 5 and section 5-101."}`,
      `{"label":"5"}`,
      `{"label":"6"}`,
      `{"label":"5-101"}`,
    ],
    [
      `
        {"op":"strike","target":{"cite":"1","words":"section 5","occurrence":"each"},
          "insert":"section 6"}
        `,
    ],
  )

  expect shown.map(each => each.law()[0].text) == ["See section 6 and section 5-101."]
  expect shown[0].unapplied == [] and shown[0].broken_references == []
}

test "a hyphen joins two words, and a dash or an apostrophe doesn't" {
  shown = previewed(
    [`{"label":"1","text":"A non-resident pays the owner's fee--now."}`],
    [
      replace_words("1", "resident", "citizen"),
      replace_words("1", "owner", "holder"),
      replace_words("1", "fee", "toll"),
      replace_words("1", "non-resident", "visitor"),
    ],
  )

  expect shown[0].law()[0].text == "A visitor pays the holder's toll--now."
  expect shown[0].unapplied.map(each => (each.instruction, each.problem)) == [(1, :missing)]
}

test "a reference to a federal law isn't reported as broken" {
  shown = previewed(
    [
      mooring,
      `{"label":"8","text":"See 15 U.S.C. § 7(b), 40 CFR §§ 60.1 and 60.2, and section 7(b)."}`,
      `{"label":"9","text":"See 15 U.S.C. section 7(b)."}`,
    ],
    [repeal_b],
  )

  expect shown.map(each => each.section) == ["7", "8"]
  expect shown[1].broken_references.map(each => (each.reference, each.problem))
    == [("section 7(b)", :repealed)]
}

test "a provision says how the code cited it, and which instruction last renumbered it" {
  shown = previewed(
    [mooring],
    [
      renumber("b>x"),
      renumber("x>y"),
      add_b,
      renumber("b>z").replace(`"7"`, `"7","numbering":"current"`),
    ],
  )
  expect shown[0].provisions.map(each => (each.cite, each.was, each.renumbered_by?.instruction))
    == [
      ("7", none, none),
      ("7(a)", none, none),
      ("7(z)", none, 4),
      ("7(y)", "7(b)", 2),
      ("7(y)(1)", "7(b)(1)", none),
      ("7(y)(2)", "7(b)(2)", none),
      ("7(c)", none, none),
    ]
}

test "a repeal breaks a reference whatever hyphen is in its number, or dash after it" {
  text = each("See section 5\u{2011}101.", "Under section 5-101--as amended--boats pay.")
  citer = `{"label":"1","text":"TEXT"}`.replace("TEXT", text)
  for (repealed, expected) in [("5-101", "1 5-101"), ("5", "5")] {
    shown =
      previewed([citer, `{"label":"5"}`, `{"label":"5-101"}`], [repeal_b.replace("7(b)", repealed)])

    expect shown.map(each => each.section).join(" ") == expected
  }
}
