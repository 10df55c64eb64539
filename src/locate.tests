import ./helpers { mooring, section_of }

// Returns each place's citation, offset and text.
fn found(passage: Str, outline: Str = mooring) -> List<Text> {
  section = section_of(outline)
  places(section, json.decode_strict<Passage>(passage), alone: none).map(place => {
    text = section.provisions[place.id].markup(place.field).text()
    "{section.citation(place.id)} {place.span.from} {place.span.of(text)}"
  })
}

test "a passage is a provision's own text, its heading, a sentence or some words" {
  expect found(`{"cite":"7(b)"}`) == ["7(b) 0 Some boats are exempt. They are—"]
  expect found(`{"cite":"7","heading":true,"words":"fees"}`) == ["7 8 fees"]
  expect found(`{"cite":"7(a)","sentence":2}`) == ["7(a) 15 The fee is due in May."]
  expect found(`{"cite":"7(a)","sentence":"last"}`) == ["7(a) 38 Late boats pay double."]
  expect found(`{"cite":"7(b)","sentence":1,"words":"boats"}`) == ["7(b) 5 boats"]
  expect found(`{"cite":"7(a)","sentence":2,"words":"fee"}`) == ["7(a) 19 fee"]
}

test "words are found in subsections too" {
  expect found(`{"cite":"7","words":"ferries"}`) == ["7(b)(1) 0 ferries"]
  expect found(`{"cite":"7","words":"boats","occurrence":2}`) == ["7(b) 5 boats"]
  expect found(`{"cite":"7","words":"boats","occurrence":"each"}`)
    == ["7(a) 43 boats", "7(b) 5 boats", "7(b)(2) 7 boats"]
}

test "a missing target is refused" {
  passage = each(
    `{"cite":"8"}`,
    `{"cite":"7(d)"}`,
    `{"cite":"7(1)"}`,
    `{"cite":"7(a)","sentence":4}`,
    `{"cite":"7(a)","words":"ferries"}`,
    `{"cite":"7(a)","words":"the fee"}`,
    `{"cite":"7(a)","sentence":1,"words":"May"}`,
    `{"cite":"7(a)","words":"fee","occurrence":3}`,
    `{"cite":"7(a)","words":"toll","occurrence":"each"}`,
    `{"cite":"7(a)","words":"toll","occurrence":"last"}`,
    `{"cite":"7","words":"Mooring"}`,
    `{"cite":"7(b)","words":"ferries","lead_in":true}`,
  )

  expect found(passage) fails Refusal { problem: :missing, .. }
}

test "an ambiguous target is refused" {
  passage = each(
    `{"cite":"7(a)","words":"fee"}`,
    `{"cite":"7(b)","words":"boats"}`,
    `{"cite":"7(b)","sentence":2}`,
    `{"cite":"7(b)","sentence":"last"}`,
    `{"cite":"7(c)","sentence":1}`,
    `{"cite":"7(c)","sentence":3}`,
    `{"cite":"7(c)","words":"had had"}`,
    `{"cite":"7(c)","words":"had had","occurrence":"each"}`,
  )

  expect found(passage) fails Refusal { problem: :ambiguous, .. }
}

test "a label that two subsections share is ambiguous" {
  twins = `{"label":"1","subsections":[{"label":"a","text":"x"},{"label":"a","text":"y"}]}`
  expect found(`{"cite":"1(a)","words":"x"}`, twins) fails Refusal { problem: :ambiguous, .. }
}

test "a passage that makes no sense isn't read" {
  passage = each(
    `{"cite":"7("}`,
    `{"cite":"7","sentence":0}`,
    `{"cite":"7","words":""}`,
    `{"cite":"7","occurrence":1}`,
    `{"cite":"7","occurrence":"last"}`,
    `{"cite":"7","at_end":true}`,
    `{"cite":"7","words":"a","at_end":true,"occurrence":"last"}`,
    `{"cite":"7","lead_in":true}`,
    `{"cite":"7","words":"a","lead_in":true,"heading":true}`,
    `{"cite":"7","words":"a","lead_in":true,"sentence":1}`,
  )

  expect found(passage) fails json.Error { .. }
}

test "a flag that's false counts as left out" {
  passage = each(
    `"cite":"7(b)"`,
    `"cite":"7","heading":true,"words":"fees"`,
    `"cite":"7(a)","sentence":2,"words":"fee","occurrence":1`,
  )

  expect found(`{"lead_in":false,"at_end":false,` + passage + "}") == found("\{{passage}}")
}

test "the end is that of the heading, the sentence or the lead-in that's named" {
  at_end = `{"cite":"7(b)","at_end":true,`
  expect found(at_end + `"words":"."}`) == ["7(b)(2) 12 ."]
  expect found(at_end + `"words":".","sentence":1}`) == ["7(b) 21 ."]
  expect found(at_end + `"words":"—","lead_in":true}`) == ["7(b) 31 —"]
  expect found(at_end + `"words":"Exemptions","heading":true}`) == ["7(b) 0 Exemptions"]

  elsewhere = each(
    `"words":"—"}`,
    `"words":"boats"}`,
    `"words":"oats."}`,
    `"words":"exempt","sentence":1}`,
    `"words":".","lead_in":true}`,
    `"words":".","heading":true}`,
  )

  expect found(at_end + elsewhere) fails Refusal { problem: :missing, .. }
}

test "only space may follow words at the end" {
  outline = `{"label":"1","text":"a; or b; or \n\u00a0 "}`
  at_end = `{"cite":"1","at_end":true,"words":"W"}`
  expect found(at_end.replace("W", "or"), outline) == ["1 9 or"]
  expect found(at_end.replace("W", "or "), outline) == ["1 9 or "]
  expect found(at_end.replace("W", ";"), outline) fails Refusal { problem: :missing, .. }
  expect found(at_end.replace("W", " "), outline) fails Refusal { problem: :ambiguous, .. }
}
