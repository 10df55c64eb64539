import ./helpers { code_of, compared, previewed_section, problems }
import ./pair { Verdict }
import ./samples { add_b, broken, code_citing, mooring, repeal_b }
import ./writing {
  add, add_section, append, insert, outline, passage, renumber, repeal, replace_words, rewrite,
}

// The problems that a bill leaves in this section 8, which sits beside section 7.
fn broken_in(section: Str, instructions: [Text]) -> List<Text> {
  problems(previewed_section(code_of([mooring, section]), "8", instructions))
}

test "a reference to a renumbered provision says where it went, even if its label is reused" {
  text = "See sections 7(a) and 7(b)(1), and section 7(b)."
  expected: List<Text> = [
    "8: section 7(b)(1) renumbered to 7(c)(1)",
    "8: section 7(b) renumbered to 7(c)",
  ]
  expect broken(text, []) == []
  expect broken(text, [renumber("7", "b>c c>d")]) == expected
  expect broken(text, [renumber("7", "b>c c>d"), add_b]) == expected
  expect broken(text, [renumber("7", "b>x"), renumber("7", "x>b")]) == []
}

test "a reference to a repealed provision is broken, even if its label is reused" {
  expect broken("See section 7(b)(2).", [repeal_b]) == ["8: section 7(b)(2) repealed"]
  expect broken("See section 7(b).", [repeal_b, add_b]) == ["8: section 7(b) replaced"]
  expect broken("See section 7(b).", [rewrite("7(b)", "No.")]) == []
}

test "a conforming amendment mends only the reference that it touches" {
  conform = replace_words("8", "(c)", "(d)")
  expect broken("See subsections (b) and (c) of section 7.", [renumber("7", "b>c c>d"), conform])
    == ["8: section 7(b) renumbered to 7(c)"]
}

test "a reference that a bill inserts goes by that bill's numbering" {
  refer = append("8", "See section 7(b) or (e).")
  expect broken("", [refer, renumber("7", "b>c c>d"), add_b]) == ["8: A's section 7(e) missing"]
}

test "a reference that was supplied broken is marked so, until a bill strikes or satisfies it" {
  expect broken("See section 9.", []) == ["8: section 9 missing already"]
  expect broken("See section 9.", [add_section(outline("9"))]) == []
  expect broken("See section 9.", [repeal("8")]) == []
  expect broken_in(outline("8", "subsection (a)", [outline("a"), outline("a")]), [])
    == ["8: subsection (a) ambiguous already"]
}

test "a reference within a section is looked up from where it stands" {
  section = outline("8", subsections: [
    outline("a", subsections: [outline("1"), outline("2", "See paragraph (1).")]),
    outline("b", subsections: [outline("1", "See subsection (a)(1), paragraph (2).")]),
  ])

  stray = "8(b)(1): paragraph (2) missing already"
  expect broken_in(section, [renumber("8", "a>z")])
    == ["8(b)(1): subsection (a)(1) renumbered to 8(z)(1)", stray]
  expect broken_in(section, [repeal("8(a)(1)")])
    == ["8(a)(2): paragraph (1) repealed", "8(b)(1): subsection (a)(1) repealed", stray]
}

test "a reference that a strike leaves behind wasn't already broken" {
  expect broken("See section 7(b)(1).", [replace_words("8", "(b)", "")])
    == ["8: section 7(1) missing"]
  expect broken("See section 9 of the Rivers Act.", [replace_words("8", " of the Rivers Act", "")])
    == ["8: section 9 missing"]
}

test "a reference is ambiguous once a nearer provision has its label too" {
  section = outline("8", subsections: [outline("1"), outline("2", "See paragraph (1).")])
  expect broken_in(section, [add("at_end", "8(2)", outline("1"))])
    == ["8(2): paragraph (1) ambiguous"]
}

test "text that's inserted beside a reference doesn't make it the bill's" {
  (side, text) = each(("after", " as amended"), ("before", " "))
  beside = insert(side, passage("8", "7(b)"), text)
  expect broken("See section 7(b).", [renumber("7", "b>c c>b"), beside])
    == ["8: section 7(b) renumbered to 7(c)"]
}

test "a reference is already broken only where it was supplied, and only if no bill wrote it" {
  expect broken("See section 9.", [replace_words("8", "9", "9")]) == ["8: A's section 9 missing"]
  section = outline("8", "See section 9.", [outline("a", "See section 9 of title 5.")])
  expect broken_in(section, [replace_words("8(a)", " of title 5", "")])
    == ["8: section 9 missing already", "8(a): section 9 missing"]
}

test "a reference in a heading is checked" {
  expect broken_in(outline("8", heading: "Fees under section 7(b)"), [repeal_b])
    == ["8: section 7(b) repealed"]
}

test "a repeal breaks a reference wherever it comes in a list" {
  text = each(
    "See section 7(a), 7(b)(2), and 7(c).",
    "See sections 7(a) and (c), 8, and 7(b)(2).",
    "See paragraphs (1) to (2) of section 7(b).",
    "See paragraphs (1)–(2) of section 7(b).",
    "PARAGRAPHS (1) AND (2) OF SECTION 7(b)",
  )

  expect broken(text, [repeal("7(b)(2)")]) == ["8: section 7(b)(2) repealed"]
}

test "a list may follow \"of\"" {
  expect broken("See paragraph (1) of subsection (b) or (d) of section 7.", [repeal_b])
    == ["8: section 7(b)(1) repealed", "8: section 7(d)(1) missing already"]
  expect broken("See subsection (b) of sections 7 and 9 of the Rivers Act.", [repeal_b]) == []
}

// ## Forms of reference

test "a repeal breaks a reference, whatever it calls the provision" {
  text = each(
    "See subsection 7(b).",
    "See Sec. 7(b).",
    "See subdivision (b) of Section 7.",
    "See section 7, subsection (b).",
  )

  expect broken(text, [repeal_b]) == ["8: section 7(b) repealed"]
}

expect broken("See paragraph 7(b)(1).", [repeal_b]) == ["8: section 7(b)(1) repealed"]

test "a repeal breaks a section's subsection \"thereof\", unless that's another law's section" {
  expect broken("See section 7, subsection (a) thereof.", [repeal("7(a)")])
    == ["8: section 7(a) repealed"]
  expect broken("See 15 U.S.C. section 7, subsection (a) thereof.", [repeal("7(a)")]) == []
}

expect broken("See subdivision (1) of subsection (a) of section 7.", [repeal("7(a)")])
  == ["8: section 7(a)(1) repealed"]

test "a subdivision of this subsection is broken only once its paragraph is repealed" {
  inner = [outline("1", "A form."), outline("2", "See subdivision (1) of this subsection.")]
  code = code_of([outline("7", subsections: [outline("a", subsections: inner)])])
  expect problems(previewed_section(code, "7", [])) == []
  expect problems(previewed_section(code, "7", [repeal("7(a)(1)")]))
    == ["7(a)(2): paragraph (1) repealed"]
}

test "a repeal breaks a reference after \"and/or\" or an aside" {
  text = each(
    "See section 7(a) and/or (b).",
    "See subsections (a) through (b), inclusive, of section 7.",
    "See sections 7(a) (relating to fees) and 7(b) (relating to dates).",
    "See section 7(a) (relating to fees under section 7(b)).",
  )

  expect broken(text, [repeal_b]) == ["8: section 7(b) repealed"]
}

test "a repeal doesn't break a reference to another law or another section" {
  text = each(
    "See section 7(b) et seq. of the Rivers Act.",
    "See sections 7(a) to 7(b), inclusive, of the Rivers Act.",
    "See subsection 7(b) of the Rivers Act.",
    "See section 7, subsection (b) of the Rivers Act.",
    "See 15 U.S.C. sec. 7(b).",
    "See section 7 or 15 U.S.C. 78.",
    "See section 7, subsection (b) of this section.",
    "See section 7, subsection (b) of section 6.",
  )

  expect broken(text, [repeal_b]) == []
}

// ## Two bills that change different parts of one list

// Sections 7 and 9 have subsections (b) and (c), and each of those has paragraphs (1) to (5).
table Part   | words: Str | becomes: Str {
  section    | "7"        | "9"
  subsection | "(b)"      | "(c)"
  first      | "(1)"      | "(3)"
  second     | "(2)"      | "(4)"
  extra      | " and"     | ", (5) and"
  prose      | "See"      | "Read"
}

// Some changes to the list, and the sections whose (b) and (c) trade places.
data Changes { parts: List<Part> = [], swapped: List<Text> = [] }

fn Changes.label(self, which: Part) -> Str {
  if @parts.has(which) { which.becomes } else { which.words }
}

fn Changes.paragraph(self, item: Part) -> Str {
  if item is :extra { "(5)" } else { @label(item) }
}

// The supplied citation of the provision that an item of the list leads to.
fn Changes.reaches(self, item: Part) -> Text {
  was_c = @parts.has(:subsection) != @swapped.has(@label(:section))
  "{@label(:section)}{if was_c { "(c)" } else { "(b)" }}{@paragraph(item)}"
}

fn Changes.writes(self, item: Part) -> Bool {
  @parts.any(each => each == item or (item is not :extra and each is :section | :subsection))
}

fn Changes.instructions(self) -> List<Text> {
  @parts.map(each => replace_words("8", each.words, each.becomes))
    + @swapped.map(number => renumber(number, "b>c c>b"))
}

test "an item is reported just when it misses what one of its writers meant" {
  (one, other) = (each(Part.all), each(Part.all))
  if one == other { return }
  a = Changes { parts: [one], swapped: if each(true, false) { ["7"] } else { [] } }
  b = Changes { parts: [other], swapped: if each(true, false) { ["9"] } else { [] } }
  both = Changes { parts: [one, other], swapped: a.swapped + b.swapped }
  text = each(
    "See section 7(b)(1) and (2).",
    "See paragraphs (1) and (2) of subsection (b) of section 7.",
  )

  paragraphs = List.filled_by(5, n => outline("{n + 1}"))
  inner = ["b", "c"].map(label => outline(label, subsections: paragraphs))
  code = code_of([
    outline("7", subsections: inner),
    outline("9", subsections: inner),
    outline("8", text),
  ])
  comparison = compared(code, "8", a.instructions(), b.instructions())
  reported = comparison.results[0].shown.value.broken_references
  for item in [Part.first, Part.second, Part.extra] {
    if item is :extra and not both.parts.has(item) { continue }
    writers: List<(Text?, Changes)> = [("A", a), ("B", b)]
    var meanings = writers.filter(each => each.1.writes(item))
    if meanings.is_empty() { meanings.push((none, Changes {})) }
    missed = meanings.filter(each => each.1.reaches(item) != both.reaches(item)).map(each => each.0)
    match reported.first_where(each => each.reference.ends_with(both.paragraph(item))) {
      some(found) => expect found.was_sound and missed.has(found.written_by)
      none => expect missed == []
    }
  }
}

// ## Where one reference ends and the next begins

test "a section that has its subsection by \"of\" doesn't take another after a comma" {
  text = "Notwithstanding subsection (a) of section 7, subsection (b) applies to tugs."
  expect broken(text, []) == []
  expect broken(text, [repeal("7(a)")]) == ["8: section 7(a) repealed"]
  expect broken(text, [repeal("8(b)")]) == ["8: subsection (b) repealed"]
  expect broken(text, [repeal("7(b)")]) == []
}

test "a paragraph's subsection may come before its section or after it" {
  text = each(
    "Notwithstanding paragraph (1) of subsection (b) of section 7, subsection (b) applies.",
    "See paragraph (1) of section 7, subsection (b).",
  )

  expect broken(text, [repeal("7(b)(1)")]) == ["8: section 7(b)(1) repealed"]
}

test "a list of sections goes on past a comma after its \"and\" or \"or\"" {
  (text, cite) = each(
    ("See sections 7(a) and 7(b), 6, and 30.", "6"),
    ("See sections 7(a) and 7(b), 6, and 30.", "30"),
    ("See sections 4 and 5, 7(b), and 8.", "7(b)"),
    ("See §§ 4 or 5, 6, or 8 through 30.", "30"),
  )

  expect broken(text, [repeal(cite)]) == ["8: section {cite} repealed"]
}

test "such a list takes in no quantity after it, and may be another law's" {
  text = each(
    "Under sections 4 and 5, 30 days are allowed.",
    "Under sections 4 and 5, 7(b), 30 days are allowed.",
    "See sections 7(a) and 7(b), 6, and 30 of the Rivers Act.",
  )

  expect broken(text, [repeal("7(a)"), repeal("30")]) == []
}

test "a repeal interferes with the last item of a list that the other bill inserts" {
  refer = append("8(b)", " See sections 7(a) and 7(b), 6, and 30.")
  comparison = compared(code_citing("Pay $5 under section 6(a)."), "8", [refer], [repeal("30")])
  expect comparison.interference.map(each => (each.kind, each.bill)) == [(:reference, "A")]
  expect Verdict {}.after([comparison]).interfere
}
