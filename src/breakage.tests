// Whether a reference still reaches what it meant. intent.tests tries this on generated bills.
import ./helpers {
  blamed, code_of, compared, comparisons, previewed, previewed_section, problems, summary,
}
import ./samples {
  add_b, add_cats, add_dogs, boat_laws, broken, mooring, mooring_code, on_fees, raise_d, repeal_b,
}
import ./writing {
  add, add_section, append, insert, outline, passage, renumber, repeal, replace_words, rewrite,
}

// The problems that a bill leaves in this section 8, which sits beside section 7.
fn broken_in(section: Str, instructions: [Text]) -> List<Text> {
  problems(previewed_section(code_of([mooring, section]), "8", instructions))
}

test "a reference to a renumbered provision says where it went, even if its label is reused" {
  text = "See sections 7(a) and 7(b)(1), and section 7(b)."
  expected: List<Text> = [
    "8: section 7(b)(1) renumbered to 7(c)(1)",
    "8: section 7(b) renumbered to 7(c)",
  ]
  expect broken(text, []) == []
  expect broken(text, [renumber("7", "b>c c>d")]) == expected
  expect broken(text, [renumber("7", "b>c c>d"), add_b]) == expected
  expect broken(text, [renumber("7", "b>x"), renumber("7", "x>b")]) == []
}

test "a reference to a repealed provision is broken, even if its label is reused" {
  expect broken("See section 7(b)(2).", [repeal_b]) == ["8: section 7(b)(2) repealed"]
  expect broken("See section 7(b).", [repeal_b, add_b]) == ["8: section 7(b) replaced"]
  expect broken("See section 7(b).", [rewrite("7(b)", "No.")]) == []
}

// Each section that's sent, with its problems.
fn sent(instructions: [Text]) -> List<(Text, List<Text>)> {
  previewed(code_of(boat_laws()), instructions).map(shown => (shown.section, problems(shown)))
}

test "only the ends of a range are checked" {
  expect sent([repeal("5")]) == [("5", [])]
  expect sent([repeal("6")]) == [("6", []), ("9", ["9: section 6 repealed"])]
  expect sent([repeal("6"), add_section(outline("6"))])
    == [("6", []), ("9", ["9: section 6 replaced"])]
}

test "a reference that a bill inserts goes by that bill's numbering" {
  refer = append("8", "See section 7(b) or (e).")
  expect broken("", [refer, renumber("7", "b>c c>d"), add_b]) == ["8: A's section 7(e) missing"]
}

test "a reference that was supplied broken is marked so, until a bill strikes or satisfies it" {
  expect broken("See section 9.", []) == ["8: section 9 missing already"]
  expect broken("See section 9.", [add_section(outline("9"))]) == []
  expect broken("See section 9.", [repeal("8")]) == []
  expect broken_in(outline("8", "subsection (a)", [outline("a"), outline("a")]), [])
    == ["8: subsection (a) ambiguous already"]
}

test "a reference within a section is looked up from where it stands" {
  section = outline("8", subsections: [
    outline("a", subsections: [outline("1"), outline("2", "See paragraph (1).")]),
    outline("b", subsections: [outline("1", "See subsection (a)(1), paragraph (2).")]),
  ])

  stray = "8(b)(1): paragraph (2) missing already"
  expect broken_in(section, [renumber("8", "a>z")])
    == ["8(b)(1): subsection (a)(1) renumbered to 8(z)(1)", stray]
  expect broken_in(section, [repeal("8(a)(1)")])
    == ["8(a)(2): paragraph (1) repealed", "8(b)(1): subsection (a)(1) repealed", stray]
}

test "a reference that a strike leaves behind wasn't already broken" {
  expect broken("See section 7(b)(1).", [replace_words("8", "(b)", "")])
    == ["8: section 7(1) missing"]
  expect broken("See section 9 of the Rivers Act.", [replace_words("8", " of the Rivers Act", "")])
    == ["8: section 9 missing"]
}

test "a reference is ambiguous once a nearer provision has its label too" {
  section = outline("8", subsections: [outline("1"), outline("2", "See paragraph (1).")])
  expect broken_in(section, [add("at_end", "8(2)", outline("1"))])
    == ["8(2): paragraph (1) ambiguous"]
}

test "a reference is already broken only where it was supplied, and only if no bill wrote it" {
  expect broken("See section 9.", [replace_words("8", "9", "9")]) == ["8: A's section 9 missing"]
  section = outline("8", "See section 9.", [outline("a", "See section 9 of title 5.")])
  expect broken_in(section, [replace_words("8(a)", " of title 5", "")])
    == ["8: section 9 missing already", "8(a): section 9 missing"]
}

test "a reference in a heading is checked" {
  expect broken_in(outline("8", heading: "Fees under section 7(b)"), [repeal_b])
    == ["8: section 7(b) repealed"]
}

// ## What each bill's references meant, in a pair

const see_d = append("7(a)", " See subsection (d).")

test "a reference to an addition that was refused isn't satisfied by the other bill's" {
  comparison = on_fees([add_dogs], [add_cats, raise_d, see_d])
  expect summary(comparison.results[0])[3..]
    == ["7(d) Dogs pay $1.", "B1 label_taken", "B2 missing", "7(a): B's subsection (d) replaced"]
  expect not comparison.results[0].shown.value.broken_references[0].already_broken
  expect summary(comparison.results[1])[3..] == ["7(d) Cats pay $2.", "A1 label_taken"]
  expect blamed(comparison)
    == ["order", "instruction A1", "instruction B1", "instruction B2", "reference B"]
}

test "a reference to an addition that the other bill prevents is missing, and the bills interfere" {
  comparison = on_fees([repeal_b], [add("after", "7(b)", outline("d", "Cats pay $1.")), see_d])
  expect summary(comparison.results[0])[2..] == ["B1 missing", "7(a): B's subsection (d) missing"]
  expect blamed(comparison) == ["order", "instruction B1", "reference B"]
}

test "a reference says where its provision stands when the other bill prevents a renumbering" {
  expect summary(on_fees([add_dogs], [renumber("7", "c>d"), see_d]).results[0])[4..]
    == ["B1 label_taken", "7(a): B's subsection (d) renumbered to 7(c)"]
}

test "a reference to a section that both bills add means its own bill's" {
  add_9 = add_section(outline("9"))
  all = comparisons(mooring_code(), [add_9], [add_9, append("8", " See section 9.")])
  expect all[0].section == "8" and blamed(all[0]) == ["reference B"]
  expect all[0].results.map(each => summary(each)) == [["8: B's section 9 replaced"], []]
}

test "a bill interferes with a reference by putting a nearer provision in its way" {
  comparison = on_fees(
    [add("at_end", "7(a)", outline("1", "Dogs pay $1."))],
    [add("at_end", "7", outline("1", "Cats pay $1.")), append("7(a)", " See paragraph (1).")],
  )

  expect summary(comparison.results[0]).last() == "7(a): B's paragraph (1) ambiguous"
  expect blamed(comparison) == ["reference B"]
}

test "a reference keeps its meaning when the other bill changes where it's inserted" {
  comparison = compared(
    mooring_code(),
    "7",
    [
      renumber("7", "b>x"),
      add_b,
      add("at_end", "7(b)", outline("1", "Barges too."), numbering: "current"),
    ],
    [append("7(b)", " See paragraph (1).", numbering: "current")],
  )

  expect summary(comparison.results[0]).last() == "7(b): B's paragraph (1) renumbered to 7(x)(1)"
}

test "a reference that's inserted in several places keeps its meaning when they change" {
  new_b = outline("b", "Tugs are boats, as are barges.", [outline("1", "Old boats."), outline("2")])
  (words, second_holder) = each(("boats", "7(b)(1)"), ("are", "7(b)"))
  refer =
    insert("after", passage("7(b)", words, :each, numbering: "current"), " under paragraph (2)")
  comparison =
    compared(mooring_code(), "7", [renumber("7", "b>x"), add("after", "7(a)", new_b)], [refer])
  expect summary(comparison.results[0]).filter(line => line.contains("B's")) == [
    "7(b): B's paragraph (2) renumbered to 7(x)(2)",
    "{second_holder}: B's paragraph (2) renumbered to 7(x)(2)",
  ]
  expect blamed(comparison).has("reference B")
}

test "a reference in a rewrite with subsections keeps its meaning when the target changes" {
  inner = [outline("4", "See paragraph (4).")]
  anew = rewrite("7(b)", "See paragraph (3).", inner, numbering: "current")
  add_3 = add("at_end", "7(b)", outline("3", "Tugs."))
  comparison = compared(mooring_code(), "7", [renumber("7", "b>x"), add_b], [anew, add_3])
  expect summary(comparison.results[0]).filter(line => line.contains("B's"))
    == ["7(b): B's paragraph (3) renumbered to 7(x)(3)"]
  expect blamed(comparison).has("reference B")
}

test "a bill can refer to what only the other adds" {
  comparison = on_fees([add_dogs], [see_d])
  expect comparison.results.map(each => each.shown.value.broken_references.size) == [0]
  expect blamed(comparison) == []
}

test "a conforming amendment's reference is reported when the other bill moves its provision" {
  conformed = [renumber("7", "b>x"), replace_words("8", "(b)", "(x)")]
  expect comparisons(mooring_code(), conformed, []).flat_map(blamed) == []
  all = comparisons(mooring_code(), conformed, [renumber("7", "b>y")])
  expect all[1].results.map(each => summary(each))
    == [["8: A's section 7(x) renumbered to 7(y)"], []]
  expect blamed(all[1]) == ["reference A"]
}
