import ./bill { Bill }
import ./helpers {
  add_b, bill_of, code_citing, code_of, code_with_9a, mooring, permits, quoted, renumber, repeal_b,
  repeal_of, replace_words,
}
import ./pair { Pair, Verdict }

// The broken references in section 8, which has this outline and sits beside section 7.
fn broken_in(outline: Str, instructions: [Text]) -> List<Text> {
  enactment = Enactment.around(code_of([mooring, outline]), bill_of("HB1", instructions), "8")
  in_section(enactment, "8").map(broken => {
    moved = if broken.now_at is some(cite) { " to {cite}" } else { "" }
    age = if broken.already_broken { " already" } else { "" }
    "{broken.cite}: {broken.reference} {broken.problem}{moved}{age}"
  })
}

fn broken(text: Str, instructions: [Text]) -> List<Text> {
  broken_in(`{"label":"8","text":"TEXT"}`.replace("TEXT", text), instructions)
}

test "a reference to a renumbered provision says where it went, even if its label is reused" {
  text = "See sections 7(a) and 7(b)(1), and section 7(b)."
  expected: List<Text> = [
    "8: section 7(b)(1) renumbered to 7(c)(1)",
    "8: section 7(b) renumbered to 7(c)",
  ]
  expect broken(text, []) == []
  expect broken(text, [renumber("b>c c>d")]) == expected
  expect broken(text, [renumber("b>c c>d"), add_b]) == expected
  expect broken(text, [renumber("b>x"), renumber("x>b")]) == []
}

test "a reference to a repealed provision is broken, even if its label is reused" {
  expect broken("See section 7(b)(2).", [repeal_b]) == ["8: section 7(b)(2) repealed"]
  expect broken("See section 7(b).", [repeal_b, add_b]) == ["8: section 7(b) replaced"]
  expect broken("See section 7(b).", [`{"op":"rewrite","target":{"cite":"7(b)"},"text":"No."}`])
    == []
}

test "a conforming amendment mends only the reference that it touches" {
  conform = `{"op":"strike","target":{"cite":"8","words":"(c)"},"insert":"(d)"}`
  expect broken("See subsections (b) and (c) of section 7.", [renumber("b>c c>d"), conform])
    == ["8: section 7(b) renumbered to 7(c)"]
}

test "a reference that a bill inserts goes by that bill's numbering" {
  insert = `{"op":"insert","side":"after","target":{"cite":"8"},"text":"See section 7(b) or (e)."}`
  expect broken("", [insert, renumber("b>c c>d"), add_b]) == ["8: section 7(e) missing"]
}

test "a reference that was supplied broken is marked so, until a bill strikes or satisfies it" {
  expect broken("See section 9.", []) == ["8: section 9 missing already"]
  expect broken("See section 9.", [`{"op":"add_section","section":{"label":"9"}}`]) == []
  expect broken("See section 9.", [`{"op":"repeal","target":{"cite":"8"}}`]) == []
  expect broken_in(
    `{"label":"8","text":"subsection (a)","subsections":[{"label":"a"},{"label":"a"}]}`,
    [],
  ) == ["8: subsection (a) ambiguous already"]
}

test "a reference within a section is looked up from where it stands" {
  outline = `
    {"label":"8","subsections":[
      {"label":"a","subsections":[{"label":"1"},{"label":"2","text":"See paragraph (1)."}]},
      {"label":"b","subsections":[{"label":"1","text":"See subsection (a)(1), paragraph (2)."}]}]}
    `
  stray = "8(b)(1): paragraph (2) missing already"
  expect broken_in(outline, [
    `{"op":"renumber","target":{"cite":"8"},"labels":[{"from":"a","to":"z"}]}`,
  ]) == ["8(b)(1): subsection (a)(1) renumbered to 8(z)(1)", stray]
  expect broken_in(outline, [`{"op":"repeal","target":{"cite":"8(a)(1)"}}`])
    == ["8(a)(2): paragraph (1) repealed", "8(b)(1): subsection (a)(1) repealed", stray]
}

test "a reference that a strike leaves behind wasn't already broken" {
  strike = `{"op":"strike","target":{"cite":"8","words":"W"}}`
  expect broken("See section 7(b)(1).", [strike.replace("W", "(b)")]) == ["8: section 7(1) missing"]
  expect broken("See section 5 of the Rivers Act.", [strike.replace("W", " of the Rivers Act")])
    == ["8: section 5 missing"]
}

test "a reference is ambiguous once a nearer provision has its label too" {
  outline = `{"label":"8","subsections":[{"label":"1"},{"label":"2","text":"See paragraph (1)."}]}`
  add = `{"op":"add","position":"at_end","target":{"cite":"8(2)"},"subsection":{"label":"1"}}`
  expect broken_in(outline, [add]) == ["8(2): paragraph (1) ambiguous"]
}

test "text that's inserted beside a reference doesn't make it the bill's" {
  insert = each(
    `{"op":"insert","side":"after","target":{"cite":"8","words":"7(b)"},"text":" as amended"}`,
    `{"op":"insert","side":"before","target":{"cite":"8","words":"7(b)"},"text":" "}`,
  )

  expect broken("See section 7(b).", [renumber("b>c c>b"), insert])
    == ["8: section 7(b) renumbered to 7(c)"]
}

test "a reference is already broken only where it was supplied, and only if no bill wrote it" {
  expect broken("See section 9.", [replace_words("8", "9", "9")]) == ["8: section 9 missing"]
  expect broken_in(
    `{"label":"8","text":"See section 9.","subsections":[{"label":"a","text":"See section 9 of title 5."}]}`,
    [replace_words("8(a)", " of title 5", "")],
  ) == ["8: section 9 missing already", "8(a): section 9 missing"]
}

test "a reference in a heading is checked" {
  expect broken_in(`{"label":"8","heading":"Fees under section 7(b)"}`, [repeal_b])
    == ["8: section 7(b) repealed"]
}

test "a repeal breaks a reference wherever it comes in a list" {
  text = each(
    "See section 7(a), 7(b)(2), and 7(c).",
    "See sections 7(a) and (c), 8, and 7(b)(2).",
    "See paragraphs (1) to (2) of section 7(b).",
    "See paragraphs (1)–(2) of section 7(b).",
    "PARAGRAPHS (1) AND (2) OF SECTION 7(b)",
  )

  expect broken(text, [repeal_b.replace("(b)", "(b)(2)")]) == ["8: section 7(b)(2) repealed"]
}

test "a list may follow \"of\"" {
  expect broken("See paragraph (1) of subsection (b) or (c) of section 7.", [repeal_b])
    == ["8: section 7(b)(1) repealed", "8: section 7(c)(1) missing already"]
  expect broken("See subsection (b) of sections 7 and 9 of the Rivers Act.", [repeal_b]) == []
}

// ## Forms of reference

fn after_repeal(text: Str) -> List<(Text, Fault, Bool)> {
  enactment = Enactment.around(code_citing(text), bill_of("HB1", [repeal_b]), "8")
  in_section(enactment, "8").map(each => (each.reference, each.problem, each.already_broken))
}

test "a repeal breaks a reference, whatever it calls the provision" {
  text = each(
    "See subsection 7(b).",
    "See Sec. 7(b).",
    "See subdivision (b) of Section 7.",
    "See section 7, subsection (b).",
  )

  expect after_repeal(text) == [("section 7(b)", :repealed, false)]
}

expect after_repeal("See paragraph 7(b)(1).") == [("section 7(b)(1)", :repealed, false)]

fn after_repeal_of_permits(text: Str) -> List<(Text, Fault)> {
  code = code_of([permits, quoted("<'label':'8','text':'{text}'>")])
  repeal = bill_of("HB1", [`{"op":"repeal","target":{"cite":"7(a)"}}`])
  in_section(Enactment(code, repeal), "8").map(each => (each.reference, each.problem))
}

test "a repeal breaks a section's subsection \"thereof\", unless that's another law's section" {
  expect after_repeal_of_permits("See section 7, subsection (a) thereof.")
    == [("section 7(a)", :repealed)]
  expect after_repeal_of_permits("See 15 U.S.C. section 7, subsection (a) thereof.") == []
}

expect after_repeal_of_permits("See subdivision (1) of subsection (a) of section 7.")
  == [("section 7(a)(1)", :repealed)]

test "a subdivision of this subsection is broken only once its paragraph is repealed" {
  code = code_of([
    `
      {"label":"7","subsections":[{"label":"a","subsections":[
        {"label":"1","text":"A form."},
        {"label":"2","text":"See subdivision (1) of this subsection."}]}]}
      `,
  ])

  expect in_section(Enactment.around(code, none, "7"), "7") == []
  repeal = bill_of("HB1", [`{"op":"repeal","target":{"cite":"7(a)(1)"}}`])
  found = in_section(Enactment(code, repeal), "7")
  expect found.map(each => (each.reference, each.problem, each.already_broken))
    == [("paragraph (1)", :repealed, false)]
}

test "a repeal breaks a reference after \"and/or\" or an aside" {
  text = each(
    "See section 7(a) and/or (b).",
    "See subsections (a) through (b), inclusive, of section 7.",
    "See sections 7(a) (relating to fees) and 7(b) (relating to dates).",
    "See section 7(a) (relating to fees under section 7(b)).",
  )

  expect after_repeal(text) == [("section 7(b)", :repealed, false)]
}

test "a repeal doesn't break a reference to another law or another section" {
  text = each(
    "See section 7(b) et seq. of the Rivers Act.",
    "See sections 7(a) to 7(b), inclusive, of the Rivers Act.",
    "See subsection 7(b) of the Rivers Act.",
    "See section 7, subsection (b) of the Rivers Act.",
    "See 15 U.S.C. sec. 7(b).",
    "See section 7 or 15 U.S.C. 78.",
    "See section 7, subsection (b) of this section.",
    "See section 7, subsection (b) of section 6.",
  )

  expect after_repeal(text) == []
}

// ## Two bills that change different parts of one list

// Sections 7 and 9 have subsections (b) and (c), and each of those has paragraphs (1) to (5).
table Part   | words: Str | becomes: Str {
  section    | "7"        | "9"
  subsection | "(b)"      | "(c)"
  first      | "(1)"      | "(3)"
  second     | "(2)"      | "(4)"
  extra      | " and"     | ", (5) and"
  prose      | "See"      | "Read"
}

// Some changes to the list, and the sections whose (b) and (c) trade places.
data Changes { parts: List<Part> = [], swapped: List<Text> = [] }

fn Changes.label(self, which: Part) -> Str {
  if @parts.has(which) { which.becomes } else { which.words }
}

fn Changes.paragraph(self, item: Part) -> Str {
  if item is :extra { "(5)" } else { @label(item) }
}

// The supplied citation of the provision that an item of the list leads to.
fn Changes.reaches(self, item: Part) -> Text {
  was_c = @parts.has(:subsection) != @swapped.has(@label(:section))
  "{@label(:section)}{if was_c { "(c)" } else { "(b)" }}{@paragraph(item)}"
}

fn Changes.writes(self, item: Part) -> Bool {
  @parts.any(each => each == item or (item is not :extra and each is :section | :subsection))
}

fn Changes.bill(self, name: Str) -> Frozen<Bill> {
  instructions = @parts.map(each => replace_words("8", each.words, each.becomes))
    + @swapped.map(number => renumber("b>c c>b").replace("7", number))
  bill_of(name, instructions)
}

test "an item is reported just when it misses what one of its writers meant" {
  (one, other) = (each(Part.all), each(Part.all))
  if one == other { return }
  a = Changes { parts: [one], swapped: if each(true, false) { ["7"] } else { [] } }
  b = Changes { parts: [other], swapped: if each(true, false) { ["9"] } else { [] } }
  both = Changes { parts: [one, other], swapped: a.swapped + b.swapped }
  text = each(
    "See section 7(b)(1) and (2).",
    "See paragraphs (1) and (2) of subsection (b) of section 7.",
  )

  inner = "'subsections':[{List.filled_by(5, n => "<'label':'{n + 1}'>").join(",")}]"
  cited = quoted("<'label':'7','subsections':[<'label':'b',{inner}>,<'label':'c',{inner}>]>")
  code = code_of([cited, cited.replace("7", "9"), quoted("<'label':'8','text':'{text}'>")])
  reported = in_section(enactment.in_both_orders(code, a.bill("A"), b.bill("B")).0, "8")
  for item in [Part.first, Part.second, Part.extra] {
    if item is :extra and not both.parts.has(item) { continue }
    writers: List<(Text?, Changes)> = [("A", a), ("B", b)]
    var meanings = writers.filter(each => each.1.writes(item))
    if meanings.is_empty() { meanings.push((none, Changes {})) }
    missed = meanings.filter(each => each.1.reaches(item) != both.reaches(item)).map(each => each.0)
    match reported.first_where(each => each.reference.ends_with(both.paragraph(item))) {
      some(found) => expect found.was_sound and missed.has(found.written_by)
      none => expect missed == []
    }
  }
}

// ## Where one reference ends and the next begins

// What's broken in section 9, whose (a) has this text, once these provisions are repealed.
fn after_repeals(text: Str, cites: [Text]) -> List<Text> {
  repeals = cites.map(cite => repeal_of(cite))
  enactment = Enactment(code_with_9a(text), bill_of("A", repeals))
  in_section(enactment, "9").map(each => "{each.reference} {each.problem}")
}

test "a section that has its subsection by \"of\" doesn't take another after a comma" {
  text = "Notwithstanding subsection (a) of section 7, subsection (b) applies to tugs."
  expect after_repeals(text, []) == []
  expect after_repeals(text, ["7(a)"]) == ["section 7(a) repealed"]
  expect after_repeals(text, ["9(b)"]) == ["subsection (b) repealed"]
  expect after_repeals(text, ["7(b)"]) == []
}

test "a paragraph's subsection may come before its section or after it" {
  text = each(
    "Notwithstanding paragraph (1) of subsection (b) of section 7, subsection (b) applies.",
    "See paragraph (1) of section 7, subsection (b).",
  )

  expect after_repeals(text, ["7(b)(1)"]) == ["section 7(b)(1) repealed"]
}

test "a list of sections goes on past a comma after its \"and\" or \"or\"" {
  (text, cite) = each(
    ("See sections 7(a) and 7(b), 8, and 30.", "8"),
    ("See sections 7(a) and 7(b), 8, and 30.", "30"),
    ("See sections 4 and 5, 7(b), and 8.", "7(b)"),
    ("See §§ 4 or 5, 6, or 8 through 30.", "30"),
  )

  expect after_repeals(text, [cite]) == ["section {cite} repealed"]
}

test "such a list takes in no quantity after it, and may be another law's" {
  text = each(
    "Under sections 4 and 5, 30 days are allowed.",
    "Under sections 4 and 5, 7(b), 30 days are allowed.",
    "See sections 7(a) and 7(b), 8, and 30 of the Rivers Act.",
  )

  expect after_repeals(text, ["7(a)", "30"]) == []
}

test "a repeal interferes with the last item of a list that the other bill inserts" {
  insert = `
    {"op":"insert","side":"after","target":{"cite":"9(b)"},
      "text":" See sections 7(a) and 7(b), 8, and 30."}
    `
  bills = [bill_of("A", [insert]), bill_of("B", [repeal_of("30")])]
  comparison = Pair(code_with_9a("Pay $5 under section 8(a)."), bills).compare("9")
    else panic("A names section 9")
  expect comparison.interference.map(each => (each.kind, each.bill)) == [(:reference, "A")]
  expect Verdict {}.after([comparison]).interfere
}
