// Which sections a bill's preview has, and how it cites their provisions.
import ./code { Code }
import ./helpers { code_of, previewed, previewed_section }
import ./samples { add_b, mooring, repeal_b }
import ./writing { add_section, outline, renumber, repeal, replace_words }

fn harbor() -> Frozen<Code> {
  code_of([
    outline("9", "See section 7(b)."),
    outline("8", "See sections 7(a) and 7(z)."),
    mooring,
    outline("6", "See section 8."),
  ])
}

fn numbers(instructions: [Text]) -> Text {
  previewed(harbor(), instructions).map(shown => shown.section).join(" ")
}

test "a bill affects the sections that it names, and those whose references it breaks" {
  expect numbers([]) == ""
  expect numbers([repeal_b]) == "9 7"
  expect numbers([repeal("8")]) == "8 6"
}

test "a section that the code lacks comes last, with what became of its instructions" {
  shown = previewed(harbor(), [repeal("2"), add_section(outline("1", "Boats float.")), repeal("6")])
  expect shown.map(each => "{each.section}: {each.provisions.size} {each.unapplied.size}")
    == ["6: 1 0", "2: 0 1", "1: 1 0"]
}

test "a section looks the same by itself as in its bill's preview" {
  instructions: List<Text> = [repeal_b, replace_words("8", "7(a)", "7(b)")]
  for shown in previewed(harbor(), instructions) {
    expect previewed_section(harbor(), shown.section, instructions) == shown
  }
}

test "a provision says how the code cited it, and which instruction last renumbered it" {
  shown = previewed(code_of([mooring]), [
    renumber("7", "b>x"),
    renumber("7", "x>y"),
    add_b,
    renumber("7", "b>z", numbering: "current"),
  ])

  expect shown[0].provisions.map(each => (each.cite, each.was, each.renumbered_by?.instruction))
    == [
      ("7", none, none),
      ("7(a)", none, none),
      ("7(z)", none, 4),
      ("7(y)", "7(b)", 2),
      ("7(y)(1)", "7(b)(1)", none),
      ("7(y)(2)", "7(b)(2)", none),
      ("7(c)", none, none),
    ]
}
