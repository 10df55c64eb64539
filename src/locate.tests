import ./helpers { changes, section_of }
import ./samples { add_bond, mooring, permits }
import ./writing { insert, outline, passage, repeal, strike }

// Returns each place's citation, offset and text.
fn found(target: Str, supplied: Str = mooring) -> List<Text> {
  section = section_of(supplied)
  places(section, json.decode_strict<Passage>(target), alone: none).map(place => {
    text = section.provisions[place.id].markup(place.field).text()
    "{section.citation(place.id)} {place.extent.from} {place.extent.of(text)}"
  })
}

test "a passage is a provision's own text, its heading, a sentence or some words" {
  expect found(passage("7(b)")) == ["7(b) 0 Some boats are exempt. They are—"]
  expect found(passage("7", "fees", heading: true)) == ["7 8 fees"]
  expect found(passage("7(a)", sentence: :nth(2))) == ["7(a) 15 The fee is due in May."]
  expect found(passage("7(a)", sentence: :last)) == ["7(a) 38 Late boats pay double."]
  expect found(passage("7(b)", "boats", sentence: :nth(1))) == ["7(b) 5 boats"]
  expect found(passage("7(a)", "fee", sentence: :nth(2))) == ["7(a) 19 fee"]
}

test "words are found in subsections too" {
  expect found(passage("7", "ferries")) == ["7(b)(1) 0 ferries"]
  expect found(passage("7", "boats", :nth(2))) == ["7(b) 5 boats"]
  expect found(passage("7", "boats", :each)) == ["7(a) 43 boats", "7(b) 5 boats", "7(b)(2) 7 boats"]
}

test "a missing target is refused" {
  target = each(
    passage("8"),
    passage("7(d)"),
    passage("7(1)"),
    passage("7(a)", sentence: :nth(4)),
    passage("7(a)", "ferries"),
    passage("7(a)", "the fee"),
    passage("7(a)", "May", sentence: :nth(1)),
    passage("7(a)", "fee", :nth(3)),
    passage("7(a)", "toll", :each),
    passage("7(a)", "toll", :last),
    passage("7", "Mooring"),
    passage("7(b)", "ferries", lead_in: true),
  )

  expect found(target) fails Refusal { problem: :missing, .. }
}

test "an ambiguous target is refused" {
  target = each(
    passage("7(a)", "fee"),
    passage("7(b)", "boats"),
    passage("7(b)", sentence: :nth(2)),
    passage("7(b)", sentence: :last),
    passage("7(c)", sentence: :nth(1)),
    passage("7(c)", sentence: :nth(3)),
    passage("7(c)", "had had"),
    passage("7(c)", "had had", :each),
  )

  expect found(target) fails Refusal { problem: :ambiguous, .. }
}

test "a label that two subsections share is ambiguous" {
  twins = outline("1", subsections: [outline("a", "x"), outline("a", "y")])
  expect found(passage("1(a)", "x"), twins) fails Refusal { problem: :ambiguous, .. }
}

test "a passage that makes no sense isn't read" {
  target = each(
    `{"cite":"7("}`,
    `{"cite":"7","sentence":0}`,
    `{"cite":"7","words":""}`,
    `{"cite":"7","occurrence":1}`,
    `{"cite":"7","occurrence":"last"}`,
    `{"cite":"7","at_end":true}`,
    `{"cite":"7","words":"a","at_end":true,"occurrence":"last"}`,
    `{"cite":"7","lead_in":true}`,
    `{"cite":"7","words":"a","lead_in":true,"heading":true}`,
    `{"cite":"7","words":"a","lead_in":true,"sentence":1}`,
  )

  expect found(target) fails json.Error { .. }
}

test "a flag that's false counts as left out" {
  fields = each(
    `"cite":"7(b)"`,
    `"cite":"7","heading":true,"words":"fees"`,
    `"cite":"7(a)","sentence":2,"words":"fee","occurrence":1`,
  )

  expect found(`{"lead_in":false,"at_end":false,` + fields + "}") == found("\{{fields}}")
}

// ## Placing words

test "words may be looked for in the lead-in alone, or taken where they last appear" {
  anywhere = passage("7(c)", "permit")
  expect changes(permits, [strike(anywhere, "license")]) fails Refusal { problem: :ambiguous, .. }
  expect changes(permits, [strike(passage("7(c)", "permit", lead_in: true), "license")])
    == ["7(c) A [-permit-][+license+] is void if:"]
  expect changes(permits, [strike(passage("7(c)", "permit", :last), "license")])
    == ["7(c)(1) the [-permit-][+license+] is sold; or"]
  which = each(Occurrence.last, Occurrence.each)
  expect changes(permits, [strike(passage("7(c)", "permit", which, lead_in: true))])
    == ["7(c) A [-permit-] is void if:"]
}

test "a list gets a new last item" {
  drop_and = strike(passage("7(a)(2)", "and", at_end: true))
  go_on = strike(passage("7(a)", ".", at_end: true), "; and")
  expect changes(permits, [drop_and, go_on, add_bond]) == [
    "7(a)(2) a plan and a map; [-and-]",
    "7(a)(3) a fee of $5.50[-.-][+; and+]",
    "7(a)(4) [+a bond.+]",
  ]
}

test "words that aren't at the end are missing, wherever else they are" {
  target = each(passage("7(a)(1)", "form", at_end: true), passage("7(a)", "and", at_end: true))
  expect changes(permits, [strike(target)]) fails Refusal { problem: :missing, .. }
}

test "text is inserted at the end of a lead-in" {
  colon = passage("7(c)", ":", lead_in: true, at_end: true)
  expect changes(permits, [insert("before", colon, " ever")])
    == ["7(c) A permit is void if[+ ever+]:"]
}

test "a provision ends in its last subsection in force, even if that has no text" {
  drop_and = strike(passage("7(a)", "and", at_end: true))
  blank = strike(passage("7(a)(3)"))
  expect changes(permits, [repeal("7(a)(3)"), drop_and])[0] == "7(a)(2) a plan and a map; [-and-]"
  expect changes(permits, [blank, drop_and]) fails Refusal { problem: :missing, .. }
}

test "the end is that of the heading, the sentence or the lead-in that's named" {
  expect found(passage("7(b)", ".", at_end: true)) == ["7(b)(2) 12 ."]
  expect found(passage("7(b)", ".", sentence: :nth(1), at_end: true)) == ["7(b) 21 ."]
  expect found(passage("7(b)", "—", lead_in: true, at_end: true)) == ["7(b) 31 —"]
  expect found(passage("7(b)", "Exemptions", heading: true, at_end: true)) == ["7(b) 0 Exemptions"]

  elsewhere = each(
    passage("7(b)", "—", at_end: true),
    passage("7(b)", "boats", at_end: true),
    passage("7(b)", "oats.", at_end: true),
    passage("7(b)", "exempt", sentence: :nth(1), at_end: true),
    passage("7(b)", ".", lead_in: true, at_end: true),
    passage("7(b)", ".", heading: true, at_end: true),
  )

  expect found(elsewhere) fails Refusal { problem: :missing, .. }
}

test "only space may follow words at the end" {
  section = outline("1", "a; or b; or \n\u{a0} ")
  expect found(passage("1", "or", at_end: true), section) == ["1 9 or"]
  expect found(passage("1", "or ", at_end: true), section) == ["1 9 or "]
  expect found(passage("1", ";", at_end: true), section) fails Refusal { problem: :missing, .. }
  expect found(passage("1", " ", at_end: true), section) fails Refusal { problem: :ambiguous, .. }
}
