import ./code { Code }
import ./helpers { code_of, previewed, previewed_section, problems }
import ./samples { add_b, mooring, repeal_b }
import ./writing { add_section, outline, passage, renumber, repeal, replace_words, strike }

fn harbor() -> Frozen<Code> {
  code_of([
    outline("9", "See section 7(b)."),
    outline("8", "See sections 7(a) and 7(z)."),
    mooring,
    outline("6", "See section 8."),
  ])
}

fn numbers(instructions: [Text]) -> Text {
  previewed(harbor(), instructions).map(shown => shown.section).join(" ")
}

test "a bill affects the sections that it names, and those whose references it breaks" {
  expect numbers([]) == ""
  expect numbers([repeal_b]) == "9 7"
  expect numbers([repeal("8")]) == "8 6"
}

test "a section that the code lacks comes last, with what became of its instructions" {
  shown = previewed(harbor(), [repeal("2"), add_section(outline("1", "Boats float.")), repeal("6")])
  expect shown.map(each => "{each.section}: {each.provisions.size} {each.unapplied.size}")
    == ["6: 1 0", "2: 0 1", "1: 1 0"]
}

test "a section looks the same by itself as in its bill's preview" {
  instructions: List<Text> = [repeal_b, replace_words("8", "7(a)", "7(b)")]
  for shown in previewed(harbor(), instructions) {
    expect previewed_section(harbor(), shown.section, instructions) == shown
  }
}

test "replacing a section's number leaves a hyphenated one alone" {
  citer = outline("1", "See section 5 and section 5-101.")
  code = code_of([citer, outline("5"), outline("6"), outline("5-101")])
  shown = previewed(code, [strike(passage("1", "section 5", :each), "section 6")])
  expect shown.map(each => each.law()[0].text) == ["See section 6 and section 5-101."]
  expect problems(shown[0]) == []
}

test "a hyphen joins two words, and a dash or an apostrophe doesn't" {
  shown = previewed(code_of([outline("1", "A non-resident pays the owner's fee--now.")]), [
    replace_words("1", "resident", "citizen"),
    replace_words("1", "owner", "holder"),
    replace_words("1", "fee", "toll"),
    replace_words("1", "non-resident", "visitor"),
  ])

  expect shown[0].law()[0].text == "A visitor pays the holder's toll--now."
  expect problems(shown[0]) == ["A1 missing"]
}

test "a reference to a federal law isn't reported as broken" {
  code = code_of([
    mooring,
    outline("8", "See 15 U.S.C. § 7(b), 40 CFR §§ 60.1 and 60.2, and section 7(b)."),
    outline("9", "See 15 U.S.C. section 7(b)."),
  ])

  shown = previewed(code, [repeal_b])
  expect shown.map(each => each.section) == ["7", "8"]
  expect problems(shown[1]) == ["8: section 7(b) repealed"]
}

test "a provision says how the code cited it, and which instruction last renumbered it" {
  shown = previewed(code_of([mooring]), [
    renumber("7", "b>x"),
    renumber("7", "x>y"),
    add_b,
    renumber("7", "b>z", numbering: "current"),
  ])

  expect shown[0].provisions.map(each => (each.cite, each.was, each.renumbered_by?.instruction))
    == [
      ("7", none, none),
      ("7(a)", none, none),
      ("7(z)", none, 4),
      ("7(y)", "7(b)", 2),
      ("7(y)(1)", "7(b)(1)", none),
      ("7(y)(2)", "7(b)(2)", none),
      ("7(c)", none, none),
    ]
}

test "a repeal breaks a reference whatever hyphen is in its number, or dash after it" {
  text = each("See section 5\u{2011}101.", "Under section 5-101--as amended--boats pay.")
  code = code_of([outline("1", text), outline("5"), outline("5-101")])
  expect previewed(code, [repeal("5-101")]).map(each => each.section) == ["1", "5-101"]
  expect previewed(code, [repeal("5")]).map(each => each.section) == ["5"]
}
