// What a client is shown of a provision that's amended "to read as follows".
import ./code { Code }
import ./enactment { Enactment }
import ./helpers { add_b, bill_of, code_citing, code_of, renumber, replace_words, rewrite_of }
import ./pair { Comparison, Pair }
import ./view { SectionView }

fn previewed(code: Frozen<Code>, instructions: [Str]) -> List<SectionView> {
  enactment = Enactment(code, bill_of("A", instructions))
  enactment.sections_in_reach().filter_map(number => view.if_affected(enactment, number))
}

fn compared(code: Frozen<Code>, number: Str, first: [Str], second: [Str]) -> Comparison {
  Pair(code, [bill_of("A", first), bill_of("B", second)]).compare(number)
    else panic("the bills name the section")
}

// ## References that a rewrite repeats

fn broken(shown: SectionView) -> List<Text> {
  shown.broken_references.map(each => {
    age = if each.already_broken { " already" } else { "" }
    "{each.written_by else "-"}'s {each.reference} {each.problem}{age}"
  })
}

test "a rewritten lead-in or heading refers to the rewrite's own subsections" {
  old_8 = `
    {"label":"8","heading":"On subsection (a)","text":"Under subsection (a), pay $5.",
      "subsections":[{"label":"a"}]}
    `
  rewrite = old_8.replace(`"label":"8"`, `"op":"rewrite","target":{"cite":"8"}`)
  expect previewed(code_of([old_8]), [rewrite.replace("$5", each("$5", "$6"))]).map(broken) == [[]]
}

test "a repeated reference goes by its bill's labels, and isn't already broken" {
  text = "See section 7(b) and (z)."
  shown = previewed(code_citing(text), [renumber("b>c"), add_b, rewrite_of("8", text)])
  expect shown.map(broken) == [[], ["A's section 7(z) missing"]]
}

test "the other bill interferes with a repeated reference" {
  rewrite = rewrite_of("8", "{each("See", "Read")} section 7(b).")
  comparison = compared(code_citing("See section 7(b)."), "8", [rewrite], [renumber("b>c")])
  expect comparison.results.map(each => broken(each.shown.value))
    == [["A's section 7(b) renumbered"]]
  expect comparison.interference.map(each => each.kind) == [:reference]
}

test "a repeated reference keeps its meaning when the other bill changes the rewrite's target" {
  twins = `
    {"label":"7","subsections":[
      {"label":"a","subsections":[{"label":"1","text":"See paragraph (2)."},{"label":"2"}]},
      {"label":"b","subsections":[{"label":"1","text":"See paragraph (2)."},{"label":"2"}]}]}
    `
  rewrite = `
    {"op":"rewrite","target":{"cite":"7(a)(1)","numbering":"current"},"text":"See paragraph (2)."}
    `
  comparison = compared(code_of([twins]), "7", [renumber("a>b b>a")], [rewrite])
  expect broken(comparison.results[0].shown.value) == ["B's paragraph (2) renumbered"]
}

test "a rewrite's references are told apart, however much of it the other bill wrote first" {
  holder = `{"label":"8","subsections":[{"label":"a","text":"See § 6. Go"},{"label":"b"}]}`
  comparison = compared(
    code_of([`{"label":"6"}`, `{"label":"7"}`, holder]),
    "8",
    [replace_words("8", "6. Go", "7. See § 9"), rewrite_of("8(b)", "now")],
    [rewrite_of("8(a)", "See § 7. See § 6. See § 7 now"), replace_words("8", "now", "of title 5")],
  )

  shown = comparison.results[0].shown.value
  expect shown.unapplied.map(each => each.problem) == [:ambiguous]
  expect broken(shown) == []
}
