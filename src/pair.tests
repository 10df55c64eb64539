// The results of two bills in each order, and what their citations mean there.
import ./helpers { blamed, code_of, comparisons, marked, problems_by_order, summary }
import ./samples {
  add_b, add_cats, add_dogs, boat_laws, mooring_code, on_fees, raise_d, repeal_b, shift_down,
}
import ./writing { add, append, outline, passage, renumber, repeal, replace_words, rewrite, strike }

// Each result's order, and its marked-up 7(a).
fn versions(comparison: Comparison) -> List<Text> {
  comparison.results.map(each => {
    "{(each.order else []).join(">")}: {marked(each.shown.value.provisions[1].text)}"
  })
}

test "bills that keep apart give one result" {
  all = comparisons(
    mooring_code(),
    [replace_words("7(a)", "$5", "$8")],
    [replace_words("7(a)", "May", "June")],
  )
  expect all.size == 1
  expect not all[0].order_matters
  expect versions(all[0])
    == [": The fee is [-$5-][+$8+]. The fee is due in [-May-][+June+]. Late boats pay double."]
}

test "a supplied reference that one bill breaks is compared, and is no interference" {
  all = comparisons(code_of(boat_laws()), [repeal("8(b)")], [replace_words("7", "Tugs", "Barges")])
  expect all.map(each => (each.section, problems_by_order(each)))
    == [("7", [[]]), ("8", [[]]), ("9", [["9: section 8(b) repealed"]])]
  expect all.flat_map(blamed) == []
  expect Verdict {}.after(all) == Verdict { order_matters: false, interfere: false }
}

test "when the order matters, both results are shown" {
  all = comparisons(
    mooring_code(),
    [replace_words("7(a)", "$5", "$8")],
    [replace_words("7(a)", "$5", "$9")],
  )
  expect all[0].order_matters
  expect versions(all[0]) == [
    "A>B: The fee is [-$5-][+$8+]. The fee is due in May. Late boats pay double.",
    "B>A: The fee is [-$5-][+$9+]. The fee is due in May. Late boats pay double.",
  ]
  expect all[0].results.map(each => each.shown.value.unapplied[0].bill) == ["B", "A"]
}

test "both results are shown when only their markup differs" {
  same = replace_words("7(a)", "$5", "$8")
  all = comparisons(mooring_code(), [same], [same])
  expect all[0].results.size == 2
  expect not all[0].order_matters
}

test "instructions that fail in both orders don't make the results differ" {
  all = comparisons(
    mooring_code(),
    [replace_words("7(a)", "barge", "")],
    [replace_words("7(a)", "yacht", "")],
  )
  expect all[0].results.size == 1
  expect all[0].results[0].shown.value.unapplied.size == 2
}

test "a section that neither bill names has both results if its references fare differently" {
  all = comparisons(mooring_code(), [repeal_b], [add_b])
  expect all.map(each => (each.section, each.order_matters)) == [("7", true), ("8", false)]
  expect all[1].results.map(each => each.shown.value.broken_references[0].problem)
    == [:replaced, :repealed]
}

// ## What each bill meant when it was alone

const add_apply = add("after", "7(a)", outline("b", "Apply in May."))
const delay_b = replace_words("7(b)", "May", "June")

test "a bill whose addition is refused doesn't amend the other bill's in its place" {
  comparison = on_fees([add_dogs], [add_cats, raise_d])
  expect summary(comparison.results[0])[3..]
    == ["7(d) Dogs pay $1.", "B1 label_taken", "B2 missing"]
  expect summary(comparison.results[1])[3..] == ["7(d) Cats pay $2.", "A1 label_taken"]
}

test "a subsection is followed when the other bill moves it and uses its label again" {
  comparison = on_fees([shift_down, add_apply], [delay_b])
  expect comparison.results.size == 1
  expect summary(comparison.results[0])
    == ["7(a) Fee is $5.", "7(b) Apply in May.", "7(c) Due in June.", "7(d) Fine is $9."]
  expect Verdict {}.after([comparison]) == Verdict { order_matters: false, interfere: false }
}

test "an explicit numbering is obeyed, whatever the other bill has done" {
  comparison =
    on_fees([shift_down, add_apply], [strike(passage("7(b)", "May", numbering: "current"), "June")])
  expect summary(comparison.results[0])[1..3] == ["7(b) Apply in June.", "7(c) Due in May."]
  expect summary(comparison.results[1])[1..3] == ["7(b) Apply in May.", "7(c) Due in June."]
  expect comparison.order_matters
}

test "two swaps by current numbering cancel out, and don't interfere" {
  swap = renumber("7", "a>b b>a", numbering: "current")
  comparison = on_fees([swap], [swap])
  for each in comparison.results {
    expect summary(each) == ["7(a) Fee is $5.", "7(b) Due in May.", "7(c) Fine is $9."]
  }

  expect Verdict {}.after([comparison]) == Verdict { order_matters: false, interfere: false }
}

test "a label that a bill gives two meanings is ambiguous, whether alone or only in this order" {
  expect summary(on_fees([], [shift_down, add_apply, delay_b]).results[0])[4..] == ["B3 ambiguous"]
  expect summary(on_fees([add_dogs], [shift_down, add_apply, delay_b]).results[0])[4..]
    == ["B1 label_taken", "B2 label_taken", "B3 ambiguous"]

  frees_b = each(copy repeal_b, renumber("7", "b>x"))
  expect summary(on_fees([frees_b], [add_apply, delay_b]).results[0]).last() == "B2 ambiguous"
}

test "a subsection that the other bill repeals is missing, whatever now has its label" {
  comparison = on_fees([repeal_b, renumber("7", "c>b")], [append("7(b)", " No delay.")])
  expect summary(comparison.results[0])[1..] == ["7(b) Fine is $9.", "B1 missing"]
  expect summary(comparison.results[1])[1..] == ["7(b) Fine is $9."]
  expect Verdict {}.after([comparison]) == Verdict { order_matters: false, interfere: true }
}

test "a subsection that the other bill rewrites away is missing" {
  anew = rewrite("7", "", [outline("b", "In May.")])
  expect summary(on_fees([anew], [delay_b]).results[0]) == ["7(b) In May.", "B1 missing"]
}

test "a bill can amend what only the other adds" {
  comparison = on_fees([add_dogs], [raise_d])
  expect summary(comparison.results[0])[3..] == ["7(d) Dogs pay $2."]
  expect summary(comparison.results[1])[3..] == ["7(d) Dogs pay $1.", "B1 missing"]
}

test "a subsection is followed when its own bill's renumbering is refused" {
  comparison = on_fees([add_dogs], [renumber("7", "c>d"), append("7(d)", " Or jail.")])
  expect summary(comparison.results[0])[2..]
    == ["7(c) Fine is $9. Or jail.", "7(d) Dogs pay $1.", "B1 label_taken"]
}

test "a renumbering follows the subsection that it relabels" {
  expect summary(on_fees([shift_down, add_apply], [renumber("7", "b>x")]).results[0])[1..]
    == ["7(b) Apply in May.", "7(x) Due in May.", "7(d) Fine is $9."]
}

test "a renumbering relabels nothing outside its target" {
  within_d = renumber("7(d)", "1>2")
  comparison = on_fees(
    [add_dogs, add("at_end", "7(d)", outline("1", "Pups too."))],
    [renumber("7", "c>d"), within_d],
  )
  expect summary(comparison.results[0])[4..]
    == ["7(d)(1) Pups too.", "B1 label_taken", "B2 missing"]
}
