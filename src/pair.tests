import ./helpers {
  add_b, bill_of, code_citing, code_of, marked, mooring, renumber, repeal_b, replace_words,
}

fn compared(first: [Text], second: [Text]) -> List<Comparison> {
  code = code_of([mooring, `{"label":"8","text":"See section 7(b)."}`])
  pair = Pair(code, [bill_of("HB1", first), bill_of("SB2", second)])
  pair.sections_in_reach().filter_map(number => pair.compare(number))
}

// Each result's order, and its marked-up 7(a).
fn versions(comparison: Comparison) -> List<Text> {
  comparison.results.map(each => {
    "{(each.order else []).join(">")}: {marked(each.shown.value.provisions[1].text)}"
  })
}

test "bills that keep apart give one result" {
  all = compared([replace_words("7(a)", "$5", "$8")], [replace_words("7(a)", "May", "June")])
  expect all.size == 1
  expect not all[0].order_matters
  expect versions(all[0])
    == [": The fee is [-$5-][+$8+]. The fee is due in [-May-][+June+]. Late boats pay double."]
}

test "when the order matters, both results are shown" {
  all = compared([replace_words("7(a)", "$5", "$8")], [replace_words("7(a)", "$5", "$9")])
  expect all[0].order_matters
  expect versions(all[0]) == [
    "HB1>SB2: The fee is [-$5-][+$8+]. The fee is due in May. Late boats pay double.",
    "SB2>HB1: The fee is [-$5-][+$9+]. The fee is due in May. Late boats pay double.",
  ]
  expect all[0].results.map(each => each.shown.value.unapplied[0].bill) == ["SB2", "HB1"]
}

test "both results are shown when only their markup differs" {
  same = replace_words("7(a)", "$5", "$8")
  all = compared([same], [same])
  expect all[0].results.size == 2
  expect not all[0].order_matters
}

test "instructions that fail in both orders don't make the results differ" {
  all = compared([replace_words("7(a)", "barge", "")], [replace_words("7(a)", "yacht", "")])
  expect all[0].results.size == 1
  expect all[0].results[0].shown.value.unapplied.size == 2
}

test "a section that neither bill names has both results if its references fare differently" {
  all = compared([repeal_b], [add_b])
  expect all.map(each => (each.section, each.order_matters)) == [("7", true), ("8", false)]
  expect all[1].results.map(each => each.shown.value.broken_references[0].problem)
    == [:replaced, :repealed]
}

fn interference_of(first: [Text], second: [Text]) -> List<Text> {
  compared(first, second).flat_map(comparison => comparison.interference.map(each => {
    "{comparison.section} {each.kind} {each.bill else "-"}: {each.message}"
  }))
}

fn strike_sentence(which: Str) -> Text {
  `{"op":"strike","target":{"cite":"7(a)","sentence":N}}`.replace("N", which)
}

test "bills that keep apart don't interfere, even if one renumbers what the other amends" {
  expect interference_of([replace_words("7(b)", "exempt", "free")], [renumber("b>x")]) == []
  expect interference_of([strike_sentence("2")], [strike_sentence(`"last"`)]) == []
  expect interference_of([replace_words("7(a)", "barge", "")], [replace_words("7(a)", "barge", "")])
    == []
}

test "an instruction that fails or works only after the other bill is named" {
  expect interference_of([replace_words("7(b)", "exempt", "free")], [repeal_b]) == [
    "7 instruction HB1: it can't be applied after SB2",
    "7 instruction SB2: it strikes different text after HB1",
  ]
  expect interference_of([repeal_b], [add_b]) == [
    "7 order -: the law depends on the bills' order",
    "7 instruction SB2: it can only be applied after HB1",
  ]
}

test "two bills that each strike the second sentence interfere, though either order gives one law" {
  expect interference_of([strike_sentence("2")], [strike_sentence("2")]) == [
    "7 instruction HB1: it strikes different text after SB2",
    "7 instruction SB2: it strikes different text after HB1",
  ]
}

test "two bills that insert the same words in the same place interfere" {
  insert = `{"op":"insert","side":"after","target":{"cite":"7(a)","words":"May"},"text":" or June"}`
  expect interference_of([insert], [insert]) == ["7 overlap -: both bills insert at the same place"]
}

test "a bill interferes with another's new reference, from a different section" {
  expect interference_of([replace_words("8", "7(b)", "7(c)")], [renumber("c>d")])
    == ["8 reference HB1: its reference to section 7(c) in 8 is broken by the other bill"]
  expect interference_of([replace_words("8", "7(b)", "7(z)")], [renumber("c>d")]) == []
}

// ## What each bill meant when it was alone

const fees: Str = `
  {"label":"7","subsections":[
    {"label":"a","text":"Fee is $5."},
    {"label":"b","text":"Due in May."},
    {"label":"c","text":"Fine is $9."}]}
  `

fn on_fees(first: [Text], second: [Text]) -> Comparison {
  Pair(code_of([fees]), [bill_of("A", first), bill_of("B", second)]).compare("7")
    else panic("the bills name section 7")
}

// The subsections in force, the unapplied instructions and the broken references, in that order.
fn Result.lines(self) -> List<Text> {
  shown = @shown.value
  shown.law()[1..].map(each => "{each.cite} {each.text}")
    + shown.unapplied.map(each => "{each.bill}{each.instruction} {each.problem}")
    + shown.broken_references.map(each => {
      moved = if each.now_at is some(cite) { " to {cite}" } else { "" }
      "{each.written_by else "-"}'s {each.reference} in {each.cite} {each.problem}{moved}"
    })
}

fn add(position: Str, cite: Str, label: Str, text: Str) -> Text {
  `{"op":"add","position":"<at>","target":{"cite":"<cite>"},"subsection":{"label":"<label>","text":"<text>"}}`
    .replace("<at>", position)
    .replace("<cite>", cite)
    .replace("<label>", label)
    .replace("<text>", text)
}

fn append(cite: Str, text: Str) -> Text {
  `{"op":"insert","side":"after","target":{"cite":"<cite>"},"text":"<text>"}`
    .replace("<cite>", cite)
    .replace("<text>", text)
}

fn by_current(instruction: Str) -> Text {
  instruction.replace(`{"cite"`, `{"numbering":"current","cite"`)
}

const add_dogs = add("at_end", "7", "d", "Dogs pay $1.")
const add_cats = add("at_end", "7", "d", "Cats pay $1.")
const raise_d = replace_words("7(d)", "$1", "$2")
const shift_down = renumber("b>c c>d")
const add_apply = add("after", "7(a)", "b", "Apply in May.")
const delay_b = replace_words("7(b)", "May", "June")

test "a bill whose addition is refused doesn't amend the other bill's in its place" {
  comparison = on_fees([add_dogs], [add_cats, raise_d])
  expect comparison.results[0].lines()[3..] == ["7(d) Dogs pay $1.", "B1 label_taken", "B2 missing"]
  expect comparison.results[1].lines()[3..] == ["7(d) Cats pay $2.", "A1 label_taken"]
}

test "a subsection is followed when the other bill moves it and uses its label again" {
  comparison = on_fees([shift_down, add_apply], [delay_b])
  expect comparison.results.size == 1
  expect comparison.results[0].lines()
    == ["7(a) Fee is $5.", "7(b) Apply in May.", "7(c) Due in June.", "7(d) Fine is $9."]
  expect Verdict {}.after([comparison]) == Verdict { order_matters: false, interfere: false }
}

test "an explicit numbering is obeyed, whatever the other bill has done" {
  comparison = on_fees([shift_down, add_apply], [by_current(delay_b)])
  expect comparison.results[0].lines()[1..3] == ["7(b) Apply in June.", "7(c) Due in May."]
  expect comparison.results[1].lines()[1..3] == ["7(b) Apply in May.", "7(c) Due in June."]
  expect comparison.order_matters
}

test "two swaps by current numbering cancel out, and don't interfere" {
  swap = by_current(renumber("a>b b>a"))
  comparison = on_fees([swap], [swap])
  for each in comparison.results {
    expect each.lines() == ["7(a) Fee is $5.", "7(b) Due in May.", "7(c) Fine is $9."]
  }

  expect Verdict {}.after([comparison]) == Verdict { order_matters: false, interfere: false }
}

test "a label that a bill gives two meanings is ambiguous, whether alone or only in this order" {
  expect on_fees([], [shift_down, add_apply, delay_b]).results[0].lines()[4..] == ["B3 ambiguous"]
  expect on_fees([add_dogs], [shift_down, add_apply, delay_b]).results[0].lines()[4..]
    == ["B1 label_taken", "B2 label_taken", "B3 ambiguous"]

  frees_b = each(copy repeal_b, renumber("b>x"))
  expect on_fees([frees_b], [add_apply, delay_b]).results[0].lines().last() == "B2 ambiguous"
}

test "a subsection that the other bill repeals is missing, whatever now has its label" {
  comparison = on_fees([repeal_b, renumber("c>b")], [append("7(b)", " No delay.")])
  expect comparison.results[0].lines()[1..] == ["7(b) Fine is $9.", "B1 missing"]
  expect comparison.results[1].lines()[1..] == ["7(b) Fine is $9."]
  expect Verdict {}.after([comparison]) == Verdict { order_matters: false, interfere: true }
}

test "a subsection that the other bill rewrites away is missing" {
  rewrite = `
    {"op":"rewrite","target":{"cite":"7"},"text":"","subsections":[{"label":"b","text":"In May."}]}
    `
  expect on_fees([rewrite], [delay_b]).results[0].lines() == ["7(b) In May.", "B1 missing"]
}

test "a bill can amend what only the other adds" {
  comparison = on_fees([add_dogs], [raise_d])
  expect comparison.results[0].lines()[3..] == ["7(d) Dogs pay $2."]
  expect comparison.results[1].lines()[3..] == ["7(d) Dogs pay $1.", "B1 missing"]
}

test "a subsection is followed when its own bill's renumbering is refused" {
  comparison = on_fees([add_dogs], [renumber("c>d"), append("7(d)", " Or jail.")])
  expect comparison.results[0].lines()[2..]
    == ["7(c) Fine is $9. Or jail.", "7(d) Dogs pay $1.", "B1 label_taken"]
}

test "a renumbering follows the subsection that it relabels" {
  expect on_fees([shift_down, add_apply], [renumber("b>x")]).results[0].lines()[1..]
    == ["7(b) Apply in May.", "7(x) Due in May.", "7(d) Fine is $9."]
}

test "a renumbering relabels nothing outside its target" {
  within_d = renumber("1>2").replace(`"7"`, `"7(d)"`)
  comparison =
    on_fees([add_dogs, add("at_end", "7(d)", "1", "Pups too.")], [renumber("c>d"), within_d])
  expect comparison.results[0].lines()[4..] == ["7(d)(1) Pups too.", "B1 label_taken", "B2 missing"]
}

// ## What each bill's references meant

fn Comparison.blamed(self) -> List<Text> {
  @interference.map(each => {
    number = if each.instruction is some(n) { "{n}" } else { "" }
    copy "{each.kind} {each.bill else ""}{number}".trim()
  })
}

const see_d = append("7(a)", " See subsection (d).")

test "a reference to an addition that was refused isn't satisfied by the other bill's" {
  comparison = on_fees([add_dogs], [add_cats, raise_d, see_d])
  expect comparison.results[0].lines()[3..]
    == ["7(d) Dogs pay $1.", "B1 label_taken", "B2 missing", "B's subsection (d) in 7(a) replaced"]
  expect not comparison.results[0].shown.value.broken_references[0].already_broken
  expect comparison.results[1].lines()[3..] == ["7(d) Cats pay $2.", "A1 label_taken"]
  expect comparison.blamed()
    == ["order", "instruction A1", "instruction B1", "instruction B2", "reference B"]
}

test "a reference to an addition that the other bill prevents is missing, and the bills interfere" {
  comparison = on_fees([repeal_b], [add("after", "7(b)", "d", "Cats pay $1."), see_d])
  expect comparison.results[0].lines()[2..] == ["B1 missing", "B's subsection (d) in 7(a) missing"]
  expect comparison.blamed() == ["order", "instruction B1", "reference B"]
}

test "a reference says where its provision stands when the other bill prevents a renumbering" {
  expect on_fees([add_dogs], [renumber("c>d"), see_d]).results[0].lines()[4..]
    == ["B1 label_taken", "B's subsection (d) in 7(a) renumbered to 7(c)"]
}

test "a reference to a section that both bills add means its own bill's" {
  add_9 = `{"op":"add_section","section":{"label":"9"}}`
  all = compared([add_9], [add_9, append("8", " See section 9.")])
  expect all[0].section == "8" and all[0].blamed() == ["reference SB2"]
  expect all[0].results.map(each => each.lines()) == [["SB2's section 9 in 8 replaced"], []]
}

test "a bill interferes with a reference by putting a nearer provision in its way" {
  comparison = on_fees(
    [add("at_end", "7(a)", "1", "Dogs pay $1.")],
    [add("at_end", "7", "1", "Cats pay $1."), append("7(a)", " See paragraph (1).")],
  )

  expect comparison.results[0].lines().last() == "B's paragraph (1) in 7(a) ambiguous"
  expect comparison.blamed() == ["reference B"]
}

test "a reference keeps its meaning when the other bill changes where it's inserted" {
  comparison = compared(
    [renumber("b>x"), add_b, by_current(add("at_end", "7(b)", "1", "Barges too."))],
    [by_current(append("7(b)", " See paragraph (1)."))],
  )[0]

  expect comparison.results[0].lines().last() == "SB2's paragraph (1) in 7(b) renumbered to 7(x)(1)"
}

test "a reference that's inserted in several places keeps its meaning when they change" {
  inner = `"Tugs are boats, as are barges.","subsections":[{"label":"1","text":"Old boats."},{"label":"2"}]`
  (words, second_holder) = each(("boats", "7(b)(1)"), ("are", "7(b)"))
  insert = `
    {"op":"insert","side":"after","text":" under paragraph (2)",
      "target":{"cite":"7(b)","numbering":"current","words":"W","occurrence":"each"}}
    `
  comparison = compared(
    [renumber("b>x"), add_b.replace(`"Tugs are exempt."`, inner)],
    [insert.replace("W", words)],
  )[0]

  expect comparison.results[0].lines().filter(line => line.starts_with("SB2")) == [
    "SB2's paragraph (2) in 7(b) renumbered to 7(x)(2)",
    "SB2's paragraph (2) in {second_holder} renumbered to 7(x)(2)",
  ]
  expect comparison.blamed().has("reference SB2")
}

test "a reference in a rewrite with subsections keeps its meaning when the target changes" {
  rewrite = `
    {"op":"rewrite","target":{"cite":"7(b)","numbering":"current"},"text":"See paragraph (3).",
      "subsections":[{"label":"4","text":"See paragraph (4)."}]}
    `
  comparison = compared([renumber("b>x"), add_b], [rewrite, add("at_end", "7(b)", "3", "Tugs.")])[0]
  expect comparison.results[0].lines().filter(line => line.starts_with("SB2"))
    == ["SB2's paragraph (3) in 7(b) renumbered to 7(x)(3)"]
  expect comparison.blamed().has("reference SB2")
}

test "a bill can refer to what only the other adds" {
  comparison = on_fees([add_dogs], [see_d])
  expect comparison.results.map(each => each.shown.value.broken_references.size) == [0]
  expect comparison.blamed() == []
}

test "a conforming amendment's reference is reported when the other bill moves its provision" {
  conformed = [renumber("b>x"), replace_words("8", "(b)", "(x)")]
  expect interference_of([conformed[0], conformed[1]], []) == []
  all = compared([conformed[0], conformed[1]], [renumber("b>y")])
  expect all[1].results.map(each => each.lines())
    == [["HB1's section 7(x) in 8 renumbered to 7(y)"], []]
  expect all[1].blamed() == ["reference HB1"]
}

test "a reference that fails both of its writers is reported for the one that wrote its first label" {
  all = compared([replace_words("8", "(b)", "(z)")], [replace_words("8", "7", "8")])
  for each in all[0].results { expect each.lines() == ["SB2's section 8(z) in 8 missing"] }
}

test "changing a list's section makes all of its items the bill's" {
  code = code_of([fees, `{"label":"8","text":"See section 9(a) and (b)."}`])
  bills = [bill_of("A", [replace_words("8", "9", "7")]), bill_of("B", [renumber("a>x b>y")])]
  expect Pair(code, bills).compare("8")?.results[0].lines()
    == ["A's section 7(a) in 8 renumbered to 7(x)", "A's section 7(b) in 8 renumbered to 7(y)"]
}

test "bills interfere in a heading as they do in text" {
  insert = `{"op":"insert","side":"after","target":{"cite":"7(b)","heading":true},"text":" too"}`
  expect interference_of([insert], [insert]) == ["7 overlap -: both bills insert at the same place"]
  strike = `{"op":"strike","target":{"cite":"7(b)","heading":true}}`
  expect interference_of([insert], [strike])
    .has("7 instruction SB2: it strikes different text after HB1")
}

// ## What each instruction strikes

fn blamed_on(text: Str, first: Str, second: Str) -> List<Text> {
  code = code_of([fees.replace("Fee is $5.", text)])
  Pair(code, [bill_of("A", [first]), bill_of("B", [second])]).compare("7")?.blamed()
    else panic("the bills name section 7")
}

test "two bills that each strike a word's first occurrence interfere, since they strike two" {
  strike = `{"op":"strike","target":{"cite":"7(a)","words":"not ","occurrence":1}}`
  expect blamed_on("Tugs may not moor. Boats may not fish.", strike, strike)
    == ["instruction A1", "instruction B1"]
}

test "bills that strike different sentences don't interfere, whatever space is between them" {
  text = "A is. B is. C is.".replace(" ", each(" ", "\u{a0}", "\u{2003}"))
  expect blamed_on(text, strike_sentence("2"), strike_sentence(`"last"`)) == []
}

// ## References that are written in parts

fn on_citer(text: Str, first: [Text], second: [Text]) -> Comparison {
  inner = `"subsections":[{"label":"1"},{"label":"2"}]`
  cited = fees.replace(`"text"`, inner + `,"text"`)
  code = code_of([cited, cited.replace("7", "9"), `{"label":"8","text":"T"}`.replace("T", text)])
  Pair(code, [bill_of("A", first), bill_of("B", second)]).compare("8")
    else panic("the bills name section 8")
}

fn insert_after(words: Str, text: Str) -> Text {
  append("8", text).replace(`"8"`, `"8","words":"W"`.replace("W", words))
}

test "a reference is reported when the other bill changes the rest of it" {
  second = each(insert_after("(b)", " or (c)"), replace_words("8", "(b)", "(c)"))
  comparison = on_citer("See section 7(b).", [replace_words("8", "7", "9")], [second])
  expect comparison.interference.map(each => each.kind) == [:reference]
  for each in comparison.results {
    expect each.shown.value.broken_references.map(broken => broken.reference) == ["section 9(c)"]
  }
}

test "a conforming amendment mends every item that shares its label" {
  conformed = [copy shift_down, replace_words("8", "(b)", "(c)")]
  expect on_citer("See section 7(b)(1) and (2).", conformed, []).results[0].lines() == []

  comparison = on_citer("See section 7(b)(1).", conformed, [insert_after("(1)", " or (2)")])
  expect comparison.results[0].lines() == [] and comparison.blamed() == []
}

test "retyping a shared label doesn't mend the items after it" {
  first = [renumber("a>z b>c c>b"), replace_words("8", "7(a)", "7(z)")]
  expect on_citer("See section 7(a) and (b).", [first[0], first[1]], []).results[0].lines()
    == ["-'s section 7(b) in 8 renumbered to 7(c)"]
}

test "a conformed item isn't taken for a supplied one that used to read the same" {
  first = [copy shift_down, replace_words("8", "(c)", "(d)"), replace_words("8", "(b)", "(c)")]
  text = "See section 7(b)(1) and (2), and section 7(c)(1) and (2)."
  expect on_citer(text, first, []).results[0].lines() == []
}

test "a reference is reported when the other bill strikes what it's a part of" {
  comparison = on_citer(
    "See subsection (a) of section 7.",
    [
      replace_words("8", " of section 7", ""),
      add("at_end", "8", "a", ""),
      add("at_end", "8", "b", ""),
    ],
    [insert_after("(a)", " or (b)")],
  )

  for each in comparison.results {
    expect each.lines()[2..] == ["B's subsection (b) in 8 renumbered to 7(b)"]
  }

  expect comparison.blamed() == ["reference B"]
}

// ## References that become another law's

const cite_7 = replace_words("8", "6", "7")
const cite_rivers: Str = `
  {"op":"insert","side":"before","target":{"cite":"8","words":"now"},"text":"of the Rivers Act "}
  `

fn on_text(text: Str, first: [Text], second: [Text]) -> Comparison {
  Pair(code_citing(text), [bill_of("A", first), bill_of("B", second)]).compare("8")
    else panic("the bills name section 8")
}

test "a reference is replaced when the other bill makes it another law's" {
  comparison = on_text("See section 6(b) now.", [cite_7], [cite_rivers])
  expect comparison.results.size == 1
  shown = comparison.results[0].shown.value
  expect shown.law()[0].text == "See section 7(b) of the Rivers Act now."
  expect comparison.results[0].lines()[1..] == ["A's section 7(b) in 8 replaced"]
  expect not shown.broken_references[0].already_broken
  expect comparison.blamed() == ["reference A"]
  expect Verdict {}.after([comparison]) == Verdict { order_matters: false, interfere: true }
}

test "one bill may make its own reference or a supplied one another law's" {
  for bill in [bill_of("B", [cite_rivers]), bill_of("B", [cite_7, cite_rivers])] {
    enactment = Enactment(code_citing("See section 6(b) now."), bill)
    expect view.of_section(enactment, "8")?.broken_references == some([])
  }
}
