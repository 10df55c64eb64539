import ./helpers { add_b, bill_of, code_of, mooring, renumber, repeal_b, replace_words }

// The broken references in section 8, which has this outline and sits beside section 7.
fn broken_in(outline: Str, instructions: [Str]) -> List<Text> {
  enactment = Enactment.around(code_of([mooring, outline]), bill_of("HB1", instructions), "8")
  in_section(enactment, "8").map(broken => {
    moved = if broken.now_at is some(cite) { " to {cite}" } else { "" }
    age = if broken.already_broken { " already" } else { "" }
    "{broken.cite}: {broken.reference} {broken.problem}{moved}{age}"
  })
}

fn broken(text: Str, instructions: [Str]) -> List<Text> {
  broken_in(`{"label":"8","text":"TEXT"}`.replace("TEXT", text), instructions)
}

test "a reference to a renumbered provision says where it went, even if its label is reused" {
  text = "See sections 7(a) and 7(b)(1), and section 7(b)."
  expected: List<Text> = [
    "8: section 7(b)(1) renumbered to 7(c)(1)",
    "8: section 7(b) renumbered to 7(c)",
  ]
  expect broken(text, []) == []
  expect broken(text, [renumber("b>c c>d")]) == expected
  expect broken(text, [renumber("b>c c>d"), add_b]) == expected
  expect broken(text, [renumber("b>x"), renumber("x>b")]) == []
}

test "a reference to a repealed provision is broken, even if its label is reused" {
  expect broken("See section 7(b)(2).", [repeal_b]) == ["8: section 7(b)(2) repealed"]
  expect broken("See section 7(b).", [repeal_b, add_b]) == ["8: section 7(b) replaced"]
  expect broken("See section 7(b).", [`{"op":"rewrite","target":{"cite":"7(b)"},"text":"No."}`])
    == []
}

test "a conforming amendment mends only the reference that it touches" {
  conform = `{"op":"strike","target":{"cite":"8","words":"(c)"},"insert":"(d)"}`
  expect broken("See subsections (b) and (c) of section 7.", [renumber("b>c c>d"), conform])
    == ["8: section 7(b) renumbered to 7(c)"]
}

test "a reference that a bill inserts goes by that bill's numbering" {
  insert = `{"op":"insert","side":"after","target":{"cite":"8"},"text":"See section 7(b) or (e)."}`
  expect broken("", [insert, renumber("b>c c>d"), add_b]) == ["8: section 7(e) missing"]
}

test "a reference that was supplied broken is marked so, until a bill strikes or satisfies it" {
  expect broken("See section 9.", []) == ["8: section 9 missing already"]
  expect broken("See section 9.", [`{"op":"add_section","section":{"label":"9"}}`]) == []
  expect broken("See section 9.", [`{"op":"repeal","target":{"cite":"8"}}`]) == []
  expect broken_in(
    `{"label":"8","text":"subsection (a)","subsections":[{"label":"a"},{"label":"a"}]}`,
    [],
  ) == ["8: subsection (a) ambiguous already"]
}

test "a reference within a section is looked up from where it stands" {
  outline = `
    {"label":"8","subsections":[
      {"label":"a","subsections":[{"label":"1"},{"label":"2","text":"See paragraph (1)."}]},
      {"label":"b","subsections":[{"label":"1","text":"See subsection (a)(1), paragraph (2)."}]}]}
    `
  stray = "8(b)(1): paragraph (2) missing already"
  expect broken_in(outline, [
    `{"op":"renumber","target":{"cite":"8"},"labels":[{"from":"a","to":"z"}]}`,
  ]) == ["8(b)(1): subsection (a)(1) renumbered to 8(z)(1)", stray]
  expect broken_in(outline, [`{"op":"repeal","target":{"cite":"8(a)(1)"}}`])
    == ["8(a)(2): paragraph (1) repealed", "8(b)(1): subsection (a)(1) repealed", stray]
}

test "a reference that a strike leaves behind wasn't already broken" {
  strike = `{"op":"strike","target":{"cite":"8","words":"W"}}`
  expect broken("See section 7(b)(1).", [strike.replace("W", "(b)")]) == ["8: section 7(1) missing"]
  expect broken("See section 5 of the Rivers Act.", [strike.replace("W", " of the Rivers Act")])
    == ["8: section 5 missing"]
}

test "a reference is ambiguous once a nearer provision has its label too" {
  outline = `{"label":"8","subsections":[{"label":"1"},{"label":"2","text":"See paragraph (1)."}]}`
  add = `{"op":"add","position":"at_end","target":{"cite":"8(2)"},"subsection":{"label":"1"}}`
  expect broken_in(outline, [add]) == ["8(2): paragraph (1) ambiguous"]
}

test "text that's inserted beside a reference doesn't make it the bill's" {
  insert = each(
    `{"op":"insert","side":"after","target":{"cite":"8","words":"7(b)"},"text":" as amended"}`,
    `{"op":"insert","side":"before","target":{"cite":"8","words":"7(b)"},"text":" "}`,
  )

  expect broken("See section 7(b).", [renumber("b>c c>b"), insert])
    == ["8: section 7(b) renumbered to 7(c)"]
}

test "a reference is already broken only where it was supplied, and only if no bill wrote it" {
  expect broken("See section 9.", [replace_words("8", "9", "9")]) == ["8: section 9 missing"]
  expect broken_in(
    `{"label":"8","text":"See section 9.","subsections":[{"label":"a","text":"See section 9 of title 5."}]}`,
    [replace_words("8(a)", " of title 5", "")],
  ) == ["8: section 9 missing already", "8(a): section 9 missing"]
}

test "a reference in a heading is checked" {
  expect broken_in(`{"label":"8","heading":"Fees under section 7(b)"}`, [repeal_b])
    == ["8: section 7(b) repealed"]
}

test "a repeal breaks a reference wherever it comes in a list" {
  text = each(
    "See section 7(a), 7(b)(2), and 7(c).",
    "See sections 7(a) and (c), 8, and 7(b)(2).",
    "See paragraphs (1) to (2) of section 7(b).",
    "See paragraphs (1)–(2) of section 7(b).",
    "PARAGRAPHS (1) AND (2) OF SECTION 7(b)",
  )

  expect broken(text, [repeal_b.replace("(b)", "(b)(2)")]) == ["8: section 7(b)(2) repealed"]
}

test "a list may follow \"of\"" {
  expect broken("See paragraph (1) of subsection (b) or (c) of section 7.", [repeal_b])
    == ["8: section 7(b)(1) repealed", "8: section 7(c)(1) missing already"]
  expect broken("See subsection (b) of sections 7 and 9 of the Rivers Act.", [repeal_b]) == []
}
