import ./code { Code }
import ./helpers { code_of, compared, marked, previewed, previewed_section, problems }
import ./markup { Source }
import ./samples { add_bond, permits }
import ./view { SectionView }
import ./writing {
  add, outline, passage, renumber, repeal, replace_words, strike, to_end, to_words,
}

fn permit_code() -> Frozen<Code> {
  code_of([permits, outline("8", "See section 7(a)(3) and section 7(c)(2)(A) again.")])
}

fn lines(shown: SectionView) -> List<Text> {
  provisions = shown.provisions.map(each => {
    repealed = if each.repealed_by is some(by) { " repealed by {by.instruction}" } else { "" }
    "{each.cite} {marked(each.heading)}{marked(each.text)}{repealed}"
  })

  provisions + problems(shown)
}

// The lines of a bill's preview that the code doesn't have without it.
fn new_lines(instructions: [Text]) -> List<Text> {
  supplied = ["7", "8"].flat_map(number => lines(previewed_section(permit_code(), number, [])))
  previewed(permit_code(), instructions).flat_map(lines).filter(line => not supplied.has(line))
}

const all_of = passage("7(a)", "all of", through: to_end)

fn from_unless(through: Str, sentence: bill.Ordinal? = none) -> Text {
  passage("7(b)", ", unless", sentence: sentence, through: through)
}

fn from_first_or(through: Str) -> Text { passage("7(c)", "; or", :nth(1), through: through) }

test "a span runs through its closing words, or to the end of its sentence" {
  struck = "7(b) It lasts a year[-, unless the Board, after a hearing, ends it"
  expect new_lines([strike(from_unless(to_words("ends it")))])
    == ["{struck}-]. It is renewed in May."]
  expect new_lines([strike(from_unless(each(copy to_end, to_words(".")), sentence: :nth(1)), ".")])
    == ["{struck}.-][+.+] It is renewed in May."]
}

test "closing words are whole words, and are counted only after the opening ones" {
  expect new_lines([strike(from_unless(to_words(".")))]) == ["A1 ambiguous"]
  expect new_lines([strike(from_unless(to_words(each("lasts", "unless", "hear"))))])
    == ["A1 missing"]
  expect new_lines([strike(passage("7(b)", "Board", through: to_words(",", :nth(2))), "Director")])
    == [
      "7(b) It lasts a year, unless the [-Board, after a hearing,-][+Director+] ends it. "
        + "It is renewed in May.",
    ]
}

test "a span stays inside its provision, sentence, lead-in or heading" {
  (cite, opening, lead_in, heading, beyond, expected) = each(
    ("7(a)(2)", "map", false, false, "fee", "7(a)(2) a plan and a [-map; and-]"),
    ("7(c)", "void", true, false, "or", "7(c) A permit is [-void if:-]"),
    ("7(c)(2)", "Lapse", false, true, ".", "7(c)(2) [-Lapse-]it is unused for:"),
  )

  for (through, line) in [(copy to_end, expected), (to_words(beyond), "A1 missing")] {
    target = passage(cite, opening, heading: heading, lead_in: lead_in, through: through)
    expect new_lines([strike(target)]) == [line]
  }

  expect new_lines([strike(from_unless(to_words("May"), sentence: :nth(1)))]) == ["A1 missing"]
}

test "the subsections in a span are repealed, for later instructions and for references" {
  expect new_lines([strike(all_of, "a form."), strike(passage("7(a)(1)", "form"))]) == [
    "7(a) A permit needs [-all of these:-][+a form.+]",
    "7(a)(1) [-a form;-] repealed by 1",
    "7(a)(2) [-a plan and a map; and-] repealed by 1",
    "7(a)(3) [-a fee of $5.50.-] repealed by 1",
    "A2 missing",
    "8: section 7(a)(3) repealed",
  ]
}

test "a span from one subsection repeals the later ones that it reaches, heading and all" {
  expect new_lines([strike(from_first_or(to_words(".", at_end: true)), ".")]) == [
    "7(c)(1) the permit is sold[-; or-][+.+]",
    "7(c)(2) [-Lapse-][-it is unused for:-] repealed by 1",
    "7(c)(2)(A) [-a year; or-] repealed by 1",
    "7(c)(2)(B) [-a season.-] repealed by 1",
    "8: section 7(c)(2)(A) repealed",
  ]
  expect new_lines([strike(passage("7(a)", ";", :nth(1), through: to_words("map; and")), "; and")])
    == ["7(a)(1) a form[-;-][+; and+]", "7(a)(2) [-a plan and a map; and-] repealed by 1"]
}

test "a span that would stop partway through a subsection is ambiguous" {
  closing = each("unused", "for:", "year; or", "season")
  expect new_lines([strike(from_first_or(to_words(closing)))]) == ["A1 ambiguous"]
}

test "a subsection that's already repealed neither stops a span nor is repealed again" {
  (label, closing, by_a, by_b) = each(("B", "year; or", 2, 1), ("A", "season.", 1, 2))
  expect new_lines([repeal("7(c)(2)({label})"), strike(from_first_or(to_words(closing)))])[2..4]
    == [
      "7(c)(2)(A) [-a year; or-] repealed by {by_a}",
      "7(c)(2)(B) [-a season.-] repealed by {by_b}",
    ]
}

test "the provision where a span begins stays in force, even with no text left" {
  expect new_lines([strike(passage("7", "a form", through: to_words("; and")))])
    == ["7(a)(1) [-a form;-]", "7(a)(2) [-a plan and a map; and-] repealed by 1"]
}

// ## Spans and ends in a pair

const last_period = passage("7(a)", ".", at_end: true)

test "a span takes in what the other bill has put inside it" {
  comparison = compared(permit_code(), "7", [strike(all_of, "a form.")], [add_bond])
  (by_a, by_b) = (Source { bill: "A", instruction: 1 }, Source { bill: "B", instruction: 1 })
  bonds = comparison.results.map(each => each.shown.value.provisions[5])
  expect bonds.all(each => each.cite == "7(a)(4)" and each.added_by == by_b)
  expect bonds.map(each => each.repealed_by) == [none, by_a]
  expect comparison.interference.map(each => (each.kind, each.bill, each.instruction))
    == [(:order, none, none), (:instruction, "A", 1)]
}

test "a span follows a provision that the other bill renumbers" {
  first = strike(from_unless(to_words("ends it")))
  comparison = compared(permit_code(), "7", [first], [renumber("7", "b>d")])
  expect comparison.results.size == 1 and comparison.interference == []
  expect comparison.results[0].shown.value.law()[5]
    == view.Printed { cite: "7(d)", heading: "", text: "It lasts a year. It is renewed in May." }
}

test "an end is found in the provision as the other bill leaves it" {
  comparison = compared(permit_code(), "7", [strike(last_period, ";")], [add_bond])
  expect comparison.results.map(each => each.shown.value.law()[4..6].map(line => line.text))
    == [["a fee of $5.50;", "a bond."], ["a fee of $5.50.", "a bond;"]]
  expect comparison.interference.map(each => each.kind) == [:order, :instruction]
}

test "a span breaks a reference that the other bill inserts" {
  second = replace_words("7(b)", "in May", "by section 7(a)(1)")
  comparison = compared(permit_code(), "7", [strike(all_of)], [second])
  expect comparison.interference.map(each => (each.kind, each.bill)) == [(:reference, "B")]
}

test "a reference that's inserted at the end keeps its meaning when the other bill moves the end" {
  first = strike(last_period, " under paragraph (1).")
  second = add("at_end", "7(a)", outline("4", subsections: [outline("1", "a bond.")]))
  plain = compared(permit_code(), "7", [first], [add_bond])
  expect plain.interference.all(each => each.kind is not :reference)
  nested = compared(permit_code(), "7", [first], [second])
  expect nested.results.map(each => problems(each.shown.value))
    == [[], ["7(a)(4)(1): A's paragraph (1) ambiguous"]]
}
