import ./helpers { blamed, code_of, compared, comparisons, marked, problems_by_order, summary }
import ./samples {
  add_b, add_cats, add_dogs, broken, mooring_code, on_citer, on_fees, raise_d, repeal_b,
}
import ./writing {
  add, add_section, append, insert, outline, passage, renumber, replace_words, rewrite, strike,
}

// Each result's order, and its marked-up 7(a).
fn versions(comparison: Comparison) -> List<Text> {
  comparison.results.map(each => {
    "{(each.order else []).join(">")}: {marked(each.shown.value.provisions[1].text)}"
  })
}

test "bills that keep apart give one result" {
  all = comparisons(
    mooring_code(),
    [replace_words("7(a)", "$5", "$8")],
    [replace_words("7(a)", "May", "June")],
  )
  expect all.size == 1
  expect not all[0].order_matters
  expect versions(all[0])
    == [": The fee is [-$5-][+$8+]. The fee is due in [-May-][+June+]. Late boats pay double."]
}

test "when the order matters, both results are shown" {
  all = comparisons(
    mooring_code(),
    [replace_words("7(a)", "$5", "$8")],
    [replace_words("7(a)", "$5", "$9")],
  )
  expect all[0].order_matters
  expect versions(all[0]) == [
    "A>B: The fee is [-$5-][+$8+]. The fee is due in May. Late boats pay double.",
    "B>A: The fee is [-$5-][+$9+]. The fee is due in May. Late boats pay double.",
  ]
  expect all[0].results.map(each => each.shown.value.unapplied[0].bill) == ["B", "A"]
}

test "both results are shown when only their markup differs" {
  same = replace_words("7(a)", "$5", "$8")
  all = comparisons(mooring_code(), [same], [same])
  expect all[0].results.size == 2
  expect not all[0].order_matters
}

test "instructions that fail in both orders don't make the results differ" {
  all = comparisons(
    mooring_code(),
    [replace_words("7(a)", "barge", "")],
    [replace_words("7(a)", "yacht", "")],
  )
  expect all[0].results.size == 1
  expect all[0].results[0].shown.value.unapplied.size == 2
}

test "a section that neither bill names has both results if its references fare differently" {
  all = comparisons(mooring_code(), [repeal_b], [add_b])
  expect all.map(each => (each.section, each.order_matters)) == [("7", true), ("8", false)]
  expect all[1].results.map(each => each.shown.value.broken_references[0].problem)
    == [:replaced, :repealed]
}

fn interference_of(first: [Text], second: [Text]) -> List<Text> {
  comparisons(mooring_code(), first, second)
    .flat_map(comparison => comparison.interference.map(each => {
      "{comparison.section} {each.kind} {each.bill else "-"}: {each.message}"
    }))
}

fn strike_sentence(which: bill.Ordinal) -> Text { strike(passage("7(a)", sentence: which)) }

test "bills that keep apart don't interfere, even if one renumbers what the other amends" {
  expect interference_of([replace_words("7(b)", "exempt", "free")], [renumber("7", "b>x")]) == []
  expect interference_of([strike_sentence(:nth(2))], [strike_sentence(:last)]) == []
  expect interference_of([replace_words("7(a)", "barge", "")], [replace_words("7(a)", "barge", "")])
    == []
}

test "an instruction that fails or works only after the other bill is named" {
  expect interference_of([replace_words("7(b)", "exempt", "free")], [repeal_b]) == [
    "7 instruction A: it can't be applied after B",
    "7 instruction B: it strikes different text after A",
  ]
  expect interference_of([repeal_b], [add_b]) == [
    "7 order -: the law depends on the bills' order",
    "7 instruction B: it can only be applied after A",
  ]
}

test "two bills that each strike the second sentence interfere, though either order gives one law" {
  expect interference_of([strike_sentence(:nth(2))], [strike_sentence(:nth(2))]) == [
    "7 instruction A: it strikes different text after B",
    "7 instruction B: it strikes different text after A",
  ]
}

test "two bills that insert the same words in the same place interfere" {
  or_june = insert("after", passage("7(a)", "May"), " or June")
  expect interference_of([or_june], [or_june])
    == ["7 overlap -: both bills insert at the same place"]
}

test "a bill interferes with another's new reference, from a different section" {
  expect interference_of([replace_words("8", "7(b)", "7(c)")], [renumber("7", "c>d")])
    == ["8 reference A: its reference to section 7(c) in 8 is broken by the other bill"]
  expect interference_of([replace_words("8", "7(b)", "7(z)")], [renumber("7", "c>d")]) == []
}

// ## What each bill meant when it was alone

const shift_down = renumber("7", "b>c c>d")
const add_apply = add("after", "7(a)", outline("b", "Apply in May."))
const delay_b = replace_words("7(b)", "May", "June")

test "a bill whose addition is refused doesn't amend the other bill's in its place" {
  comparison = on_fees([add_dogs], [add_cats, raise_d])
  expect summary(comparison.results[0])[3..]
    == ["7(d) Dogs pay $1.", "B1 label_taken", "B2 missing"]
  expect summary(comparison.results[1])[3..] == ["7(d) Cats pay $2.", "A1 label_taken"]
}

test "a subsection is followed when the other bill moves it and uses its label again" {
  comparison = on_fees([shift_down, add_apply], [delay_b])
  expect comparison.results.size == 1
  expect summary(comparison.results[0])
    == ["7(a) Fee is $5.", "7(b) Apply in May.", "7(c) Due in June.", "7(d) Fine is $9."]
  expect Verdict {}.after([comparison]) == Verdict { order_matters: false, interfere: false }
}

test "an explicit numbering is obeyed, whatever the other bill has done" {
  comparison =
    on_fees([shift_down, add_apply], [strike(passage("7(b)", "May", numbering: "current"), "June")])
  expect summary(comparison.results[0])[1..3] == ["7(b) Apply in June.", "7(c) Due in May."]
  expect summary(comparison.results[1])[1..3] == ["7(b) Apply in May.", "7(c) Due in June."]
  expect comparison.order_matters
}

test "two swaps by current numbering cancel out, and don't interfere" {
  swap = renumber("7", "a>b b>a", numbering: "current")
  comparison = on_fees([swap], [swap])
  for each in comparison.results {
    expect summary(each) == ["7(a) Fee is $5.", "7(b) Due in May.", "7(c) Fine is $9."]
  }

  expect Verdict {}.after([comparison]) == Verdict { order_matters: false, interfere: false }
}

test "a label that a bill gives two meanings is ambiguous, whether alone or only in this order" {
  expect summary(on_fees([], [shift_down, add_apply, delay_b]).results[0])[4..] == ["B3 ambiguous"]
  expect summary(on_fees([add_dogs], [shift_down, add_apply, delay_b]).results[0])[4..]
    == ["B1 label_taken", "B2 label_taken", "B3 ambiguous"]

  frees_b = each(copy repeal_b, renumber("7", "b>x"))
  expect summary(on_fees([frees_b], [add_apply, delay_b]).results[0]).last() == "B2 ambiguous"
}

test "a subsection that the other bill repeals is missing, whatever now has its label" {
  comparison = on_fees([repeal_b, renumber("7", "c>b")], [append("7(b)", " No delay.")])
  expect summary(comparison.results[0])[1..] == ["7(b) Fine is $9.", "B1 missing"]
  expect summary(comparison.results[1])[1..] == ["7(b) Fine is $9."]
  expect Verdict {}.after([comparison]) == Verdict { order_matters: false, interfere: true }
}

test "a subsection that the other bill rewrites away is missing" {
  anew = rewrite("7", "", [outline("b", "In May.")])
  expect summary(on_fees([anew], [delay_b]).results[0]) == ["7(b) In May.", "B1 missing"]
}

test "a bill can amend what only the other adds" {
  comparison = on_fees([add_dogs], [raise_d])
  expect summary(comparison.results[0])[3..] == ["7(d) Dogs pay $2."]
  expect summary(comparison.results[1])[3..] == ["7(d) Dogs pay $1.", "B1 missing"]
}

test "a subsection is followed when its own bill's renumbering is refused" {
  comparison = on_fees([add_dogs], [renumber("7", "c>d"), append("7(d)", " Or jail.")])
  expect summary(comparison.results[0])[2..]
    == ["7(c) Fine is $9. Or jail.", "7(d) Dogs pay $1.", "B1 label_taken"]
}

test "a renumbering follows the subsection that it relabels" {
  expect summary(on_fees([shift_down, add_apply], [renumber("7", "b>x")]).results[0])[1..]
    == ["7(b) Apply in May.", "7(x) Due in May.", "7(d) Fine is $9."]
}

test "a renumbering relabels nothing outside its target" {
  within_d = renumber("7(d)", "1>2")
  comparison = on_fees(
    [add_dogs, add("at_end", "7(d)", outline("1", "Pups too."))],
    [renumber("7", "c>d"), within_d],
  )
  expect summary(comparison.results[0])[4..]
    == ["7(d)(1) Pups too.", "B1 label_taken", "B2 missing"]
}

// ## What each bill's references meant

const see_d = append("7(a)", " See subsection (d).")

test "a reference to an addition that was refused isn't satisfied by the other bill's" {
  comparison = on_fees([add_dogs], [add_cats, raise_d, see_d])
  expect summary(comparison.results[0])[3..]
    == ["7(d) Dogs pay $1.", "B1 label_taken", "B2 missing", "7(a): B's subsection (d) replaced"]
  expect not comparison.results[0].shown.value.broken_references[0].already_broken
  expect summary(comparison.results[1])[3..] == ["7(d) Cats pay $2.", "A1 label_taken"]
  expect blamed(comparison)
    == ["order", "instruction A1", "instruction B1", "instruction B2", "reference B"]
}

test "a reference to an addition that the other bill prevents is missing, and the bills interfere" {
  comparison = on_fees([repeal_b], [add("after", "7(b)", outline("d", "Cats pay $1.")), see_d])
  expect summary(comparison.results[0])[2..] == ["B1 missing", "7(a): B's subsection (d) missing"]
  expect blamed(comparison) == ["order", "instruction B1", "reference B"]
}

test "a reference says where its provision stands when the other bill prevents a renumbering" {
  expect summary(on_fees([add_dogs], [renumber("7", "c>d"), see_d]).results[0])[4..]
    == ["B1 label_taken", "7(a): B's subsection (d) renumbered to 7(c)"]
}

test "a reference to a section that both bills add means its own bill's" {
  add_9 = add_section(outline("9"))
  all = comparisons(mooring_code(), [add_9], [add_9, append("8", " See section 9.")])
  expect all[0].section == "8" and blamed(all[0]) == ["reference B"]
  expect all[0].results.map(each => summary(each)) == [["8: B's section 9 replaced"], []]
}

test "a bill interferes with a reference by putting a nearer provision in its way" {
  comparison = on_fees(
    [add("at_end", "7(a)", outline("1", "Dogs pay $1."))],
    [add("at_end", "7", outline("1", "Cats pay $1.")), append("7(a)", " See paragraph (1).")],
  )

  expect summary(comparison.results[0]).last() == "7(a): B's paragraph (1) ambiguous"
  expect blamed(comparison) == ["reference B"]
}

test "a reference keeps its meaning when the other bill changes where it's inserted" {
  comparison = compared(
    mooring_code(),
    "7",
    [
      renumber("7", "b>x"),
      add_b,
      add("at_end", "7(b)", outline("1", "Barges too."), numbering: "current"),
    ],
    [append("7(b)", " See paragraph (1).", numbering: "current")],
  )

  expect summary(comparison.results[0]).last() == "7(b): B's paragraph (1) renumbered to 7(x)(1)"
}

test "a reference that's inserted in several places keeps its meaning when they change" {
  new_b = outline("b", "Tugs are boats, as are barges.", [outline("1", "Old boats."), outline("2")])
  (words, second_holder) = each(("boats", "7(b)(1)"), ("are", "7(b)"))
  refer =
    insert("after", passage("7(b)", words, :each, numbering: "current"), " under paragraph (2)")
  comparison =
    compared(mooring_code(), "7", [renumber("7", "b>x"), add("after", "7(a)", new_b)], [refer])
  expect summary(comparison.results[0]).filter(line => line.contains("B's")) == [
    "7(b): B's paragraph (2) renumbered to 7(x)(2)",
    "{second_holder}: B's paragraph (2) renumbered to 7(x)(2)",
  ]
  expect blamed(comparison).has("reference B")
}

test "a reference in a rewrite with subsections keeps its meaning when the target changes" {
  inner = [outline("4", "See paragraph (4).")]
  anew = rewrite("7(b)", "See paragraph (3).", inner, numbering: "current")
  add_3 = add("at_end", "7(b)", outline("3", "Tugs."))
  comparison = compared(mooring_code(), "7", [renumber("7", "b>x"), add_b], [anew, add_3])
  expect summary(comparison.results[0]).filter(line => line.contains("B's"))
    == ["7(b): B's paragraph (3) renumbered to 7(x)(3)"]
  expect blamed(comparison).has("reference B")
}

test "a bill can refer to what only the other adds" {
  comparison = on_fees([add_dogs], [see_d])
  expect comparison.results.map(each => each.shown.value.broken_references.size) == [0]
  expect blamed(comparison) == []
}

test "a conforming amendment's reference is reported when the other bill moves its provision" {
  conformed = [renumber("7", "b>x"), replace_words("8", "(b)", "(x)")]
  expect interference_of(conformed, []) == []
  all = comparisons(mooring_code(), conformed, [renumber("7", "b>y")])
  expect all[1].results.map(each => summary(each))
    == [["8: A's section 7(x) renumbered to 7(y)"], []]
  expect blamed(all[1]) == ["reference A"]
}

test "a reference that fails both of its writers is reported for the one that wrote its first label" {
  all = comparisons(
    mooring_code(),
    [replace_words("8", "(b)", "(z)")],
    [replace_words("8", "7", "8")],
  )
  for each in all[0].results { expect summary(each) == ["8: B's section 8(z) missing"] }
}

test "changing a list's section makes all of its items the bill's" {
  (first, second) = (replace_words("8", "9", "7"), renumber("7", "a>x b>y"))
  expect problems_by_order(on_citer("See section 9(a) and (b).", [first], [second]))[0]
    == ["8: A's section 7(a) renumbered to 7(x)", "8: A's section 7(b) renumbered to 7(y)"]
}

test "bills interfere in a heading as they do in text" {
  heading = passage("7(b)", heading: true)
  too = insert("after", heading, " too")
  expect interference_of([too], [too]) == ["7 overlap -: both bills insert at the same place"]
  expect interference_of([too], [strike(heading)])
    .has("7 instruction B: it strikes different text after A")
}

// ## What each instruction strikes

fn blamed_on(text: Str, first: Str, second: Str) -> List<Text> {
  code = code_of([outline("7", subsections: [outline("a", text)])])
  blamed(compared(code, "7", [first], [second]))
}

test "two bills that each strike a word's first occurrence interfere, since they strike two" {
  first_not = strike(passage("7(a)", "not ", :nth(1)))
  expect blamed_on("Tugs may not moor. Boats may not fish.", first_not, first_not)
    == ["instruction A1", "instruction B1"]
}

test "bills that strike different sentences don't interfere, whatever space is between them" {
  text = "A is. B is. C is.".replace(" ", each(" ", "\u{a0}", "\u{2003}"))
  expect blamed_on(text, strike_sentence(:nth(2)), strike_sentence(:last)) == []
}

// ## References that are written in parts

test "a reference is reported when the other bill changes the rest of it" {
  second = each(insert("after", passage("8", "(b)"), " or (c)"), replace_words("8", "(b)", "(c)"))
  comparison = on_citer("See section 7(b).", [replace_words("8", "7", "6")], [second])
  expect comparison.interference.map(each => each.kind) == [:reference]
  for each in comparison.results {
    expect each.shown.value.broken_references.map(broken => broken.reference) == ["section 6(c)"]
  }
}

test "a conforming amendment mends every item that shares its label" {
  conformed = [copy shift_down, replace_words("8", "(b)", "(c)")]
  expect problems_by_order(on_citer("See section 7(b)(1) and (2).", conformed, []))[0] == []

  comparison =
    on_citer("See section 7(b)(1).", conformed, [insert("after", passage("8", "(1)"), " or (2)")])
  expect problems_by_order(comparison)[0] == [] and blamed(comparison) == []
}

test "retyping a shared label doesn't mend the items after it" {
  first = [renumber("7", "a>z b>c c>b"), replace_words("8", "7(a)", "7(z)")]
  expect problems_by_order(on_citer("See section 7(a) and (b).", first, []))[0]
    == ["8: section 7(b) renumbered to 7(c)"]
}

test "a conformed item isn't taken for a supplied one that used to read the same" {
  first = [copy shift_down, replace_words("8", "(c)", "(d)"), replace_words("8", "(b)", "(c)")]
  text = "See section 7(b)(1) and (2), and section 7(c)(1) and (2)."
  expect problems_by_order(on_citer(text, first, []))[0] == []
}

test "a reference is reported when the other bill strikes what it's a part of" {
  comparison = on_citer(
    "See subsection (a) of section 7.",
    [
      replace_words("8", " of section 7", ""),
      add("at_end", "8", outline("a")),
      add("at_end", "8", outline("c")),
    ],
    [insert("after", passage("8", "(a)"), " or (c)")],
  )

  for found in problems_by_order(comparison) {
    expect found == ["8: B's subsection (c) renumbered to 7(c)"]
  }

  expect blamed(comparison) == ["reference B"]
}

// ## References that become another law's

const cite_7 = replace_words("8", "6", "7")
const cite_rivers = insert("before", passage("8", "now"), "of the Rivers Act ")

test "a reference is replaced when the other bill makes it another law's" {
  comparison = on_citer("See section 6(b) now.", [cite_7], [cite_rivers])
  expect comparison.results.size == 1
  shown = comparison.results[0].shown.value
  expect shown.law()[0].text == "See section 7(b) of the Rivers Act now."
  expect problems_by_order(comparison)[0] == ["8: A's section 7(b) replaced"]
  expect not shown.broken_references[0].already_broken
  expect blamed(comparison) == ["reference A"]
  expect Verdict {}.after([comparison]) == Verdict { order_matters: false, interfere: true }
}

test "one bill may make its own reference or a supplied one another law's" {
  expect broken("See section 6(b) now.", [cite_rivers]) == []
  expect broken("See section 6(b) now.", [cite_7, cite_rivers]) == []
}
