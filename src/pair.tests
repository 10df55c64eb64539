import ./helpers { add_b, bill_of, code_of, marked, mooring, renumber, repeal_b, replace_words }

fn compared(first: [Str], second: [Str]) -> List<Comparison> {
  code = code_of([mooring, `{"label":"8","text":"See section 7(b)."}`])
  pair = Pair(code, [bill_of("HB1", first), bill_of("SB2", second)])
  pair.sections_in_reach().filter_map(number => pair.compare(number))
}

// Each result's order, and its marked-up 7(a).
fn versions(comparison: Comparison) -> List<Text> {
  comparison.results.map(each => {
    "{(each.order else []).join(">")}: {marked(each.shown.value.provisions[1].text)}"
  })
}

test "bills that keep apart give one result" {
  all = compared([replace_words("7(a)", "$5", "$8")], [replace_words("7(a)", "May", "June")])
  expect all.size == 1
  expect not all[0].order_matters
  expect versions(all[0])
    == [": The fee is [-$5-][+$8+]. The fee is due in [-May-][+June+]. Late boats pay double."]
}

test "when the order matters, both results are shown" {
  all = compared([replace_words("7(a)", "$5", "$8")], [replace_words("7(a)", "$5", "$9")])
  expect all[0].order_matters
  expect versions(all[0]) == [
    "HB1>SB2: The fee is [-$5-][+$8+]. The fee is due in May. Late boats pay double.",
    "SB2>HB1: The fee is [-$5-][+$9+]. The fee is due in May. Late boats pay double.",
  ]
  expect all[0].results.map(each => each.shown.value.unapplied[0].bill) == ["SB2", "HB1"]
}

test "both results are shown when only their markup differs" {
  same = replace_words("7(a)", "$5", "$8")
  all = compared([same], [same])
  expect all[0].results.size == 2
  expect not all[0].order_matters
}

test "instructions that fail in both orders don't make the results differ" {
  all = compared([replace_words("7(a)", "barge", "")], [replace_words("7(a)", "yacht", "")])
  expect all[0].results.size == 1
  expect all[0].results[0].shown.value.unapplied.size == 2
}

test "a section that neither bill names has both results if its references fare differently" {
  all = compared([repeal_b], [add_b])
  expect all.map(each => (each.section, each.order_matters)) == [("7", true), ("8", false)]
  expect all[1].results.map(each => each.shown.value.broken_references[0].problem)
    == [:replaced, :repealed]
}

fn interference_of(first: [Str], second: [Str]) -> List<Text> {
  compared(first, second).flat_map(comparison => comparison.interference.map(each => {
    "{comparison.section} {each.kind} {each.bill else "-"}: {each.message}"
  }))
}

fn strike_sentence(which: Str) -> Text {
  `{"op":"strike","target":{"cite":"7(a)","sentence":N}}`.replace("N", which)
}

test "bills that keep apart don't interfere, even if one renumbers what the other amends" {
  expect interference_of([replace_words("7(b)", "exempt", "free")], [renumber("b>x")]) == []
  expect interference_of([strike_sentence("2")], [strike_sentence(`"last"`)]) == []
  expect interference_of([replace_words("7(a)", "barge", "")], [replace_words("7(a)", "barge", "")])
    == []
}

test "an instruction that fails or works only after the other bill is named" {
  expect interference_of([replace_words("7(b)", "exempt", "free")], [repeal_b]) == [
    "7 instruction HB1: it can't be applied after SB2",
    "7 instruction SB2: it strikes different text after HB1",
  ]
  expect interference_of([repeal_b], [add_b]) == [
    "7 order -: the law depends on the bills' order",
    "7 instruction SB2: it can only be applied after HB1",
  ]
}

test "two bills that each strike the second sentence interfere, though either order gives one law" {
  expect interference_of([strike_sentence("2")], [strike_sentence("2")]) == [
    "7 instruction HB1: it strikes different text after SB2",
    "7 instruction SB2: it strikes different text after HB1",
  ]
}

test "two bills that insert the same words in the same place interfere" {
  insert = `{"op":"insert","side":"after","target":{"cite":"7(a)","words":"May"},"text":" or June"}`
  expect interference_of([insert], [insert]) == ["7 overlap -: both bills insert at the same place"]
}

test "a bill interferes with another's new reference, from a different section" {
  expect interference_of([replace_words("8", "7(b)", "7(c)")], [renumber("c>d")])
    == ["8 reference HB1: its reference to section 7(c) in 8 is broken by the other bill"]
  expect interference_of([replace_words("8", "7(b)", "7(z)")], [renumber("c>d")]) == []
}
