// What a client is shown of a provision that's amended "to read as follows".
import ./code { Code }
import ./helpers { code_of, compared, marked, previewed, problems, problems_by_order }
import ./markup { Run }
import ./samples { add_b, boat_laws, broken, code_citing, mooring }
import ./view { SectionView }
import ./writing { add, append, outline, passage, renumber, repeal, replace_words, rewrite, strike }

const fee: Str = "The fee is $5,000 a year. It is due in May."
const raise_fee = rewrite("7", "The fee is $5,500 a year. It is due in May.")
const delay = replace_words("7", "May", "June")

fn harbor(text_of_7: Str = fee) -> Frozen<Code> {
  code_of([
    outline("7", text_of_7, heading: "Mooring fees"),
    outline("8", "A permit needs:", [outline("a", "a form; and"), outline("b", "a fee.")]),
    outline("9", "See section 8(a) again."),
  ])
}

fn heading(shown: SectionView) -> Text { marked(shown.provisions[0].heading) }

fn own_text(shown: SectionView) -> Text { marked(shown.provisions[0].text) }

test "only what lies between the shared start and end is marked" {
  (text, expected) = each(
    (
      "The fee is $5,500 a year. It is due in May.",
      "The fee is $[-5,000-][+5,500+] a year. It is due in May.",
    ),
    (
      "The fee is $5,000 a year. It is due in early May.",
      "The fee is $5,000 a year. It is due in [+early +]May.",
    ),
    ("The fee is $5,000 a year.", "The fee is $5,000 a year.[- It is due in May.-]"),
    (
      "The toll is $5,000 a year. It is due in June.",
      "The [-fee is $5,000 a year. It is due in May-][+toll is $5,000 a year. It is due in June+].",
    ),
  )

  shown = previewed(harbor(), [rewrite("7", text)])[0]
  expect own_text(shown) == expected and heading(shown) == "Mooring fees"
}

test "the start is taken before the end, by whole words, with their case and spacing" {
  (was, now, expected) = each(
    ("A resident pays.", "A non-resident pays.", "A [-resident-][+non-resident+] pays."),
    ("Pay the fee fee now.", "Pay the fee now.", "Pay the fee [-fee -]now."),
    ("Pay the “dock” fee.", "Pay the ‘dock’ fee.", "Pay the [-“dock”-][+‘dock’+] fee."),
    ("Pay the fee.", "Pay the Fee.", "Pay the [-fee-][+Fee+]."),
    ("Pay  now.", "Pay now.", "Pay [- -]now."),
  )

  expect previewed(harbor(was), [rewrite("7", now)]).map(own_text) == [expected]
}

test "a heading is compared too, and a rewrite that changes nothing is still applied and sent" {
  (given, expected) =
    each(("Mooring fee", "Mooring [-fees-][+fee+]"), ("Mooring fees", "Mooring fees"))
  shown = previewed(harbor(), [rewrite("7", fee, heading: given)])
  expect shown.map(each => each.section) == ["7"] and shown[0].unapplied == []
  expect heading(shown[0]) == expected
  expect shown[0].provisions[0].text == [Run { text: fee }]
}

test "an empty heading strikes the old one" {
  text = "Boats pay. Tugs pay. Ferries pay."
  shown = previewed(code_of(boat_laws()), [rewrite("7", text, heading: "")])[0]
  expect heading(shown) == "[-Fees-]" and own_text(shown) == text
}

test "subsections are repealed and added whole, even if they read the same" {
  inner = [outline("a", "a form; and"), outline("b", "a bond.")]
  shown = previewed(harbor(), [rewrite("8", "A license needs:", inner)])
  expect shown[0].provisions.map(each => {
    (each.cite, marked(each.text), each.repealed_by?.instruction, each.added_by?.instruction)
  })
    == [
      ("8", "A [-permit-][+license+] needs:", none, none),
      ("8(a)", "[-a form; and-]", 1, none),
      ("8(b)", "[-a fee.-]", 1, none),
      ("8(a)", "[+a form; and+]", none, 1),
      ("8(b)", "[+a bond.+]", none, 1),
    ]
  expect problems(shown[1]) == ["9: section 8(a) replaced"]
}

test "a rewrite is compared with the text as it then reads, whose marks stay" {
  later = rewrite("7", "The fee is $5,500 a year. It is due in June.")
  expect previewed(harbor(), [delay, later]).map(own_text)
    == ["The fee is $[-5,000-][+5,500+] a year. It is due in [-May-][+June+]."]
}

test "in a pair, only what a rewrite marks counts as struck" {
  comparison = compared(harbor(), "7", [raise_fee], [delay])
  expect comparison.results.map(each => own_text(each.shown.value)) == [
    "The fee is $[-5,000-][+5,500+] a year. It is due in [-May-][+June+].",
    "The fee is $[-5,000 a year. It is due in -][-May-][-[+June+]-][+5,500 a year. It is due in May+].",
  ]
  expect comparison.results[1].shown.value.provisions[0].text.filter_map(run => run.struck_by?.bill)
    == ["A", "B", "A"]
  expect comparison.interference.map(each => (each.kind, each.bill, each.instruction))
    == [(:order, none, none), (:instruction, "A", 1)]
}

// ## References that a rewrite repeats

test "a rewritten lead-in or heading refers to the rewrite's own subsections" {
  (title, inner) = ("On subsection (a)", [outline("a")])
  code = code_of([outline("8", "Under subsection (a), pay $5.", inner, title)])
  again = rewrite("8", "Under subsection (a), pay {each("$5", "$6")}.", inner, title)
  expect previewed(code, [again]).map(problems) == [[]]
}

test "a repeated reference goes by the supplied labels too, and isn't already broken" {
  text = "See section 7(b) and (z)."
  shown = previewed(code_citing(text), [renumber("7", "b>x"), add_b, rewrite("8", text)])
  expect shown.map(problems)
    == [[], ["8: section 7(b) renumbered to 7(x)", "8: A's section 7(z) missing"]]
}

test "the other bill interferes with a repeated reference" {
  again = rewrite("8", "{each("See", "Read")} section 7(b).")
  comparison = compared(code_citing("See section 7(b)."), "8", [again], [renumber("7", "b>x")])
  expect problems_by_order(comparison) == [["8: A's section 7(b) renumbered to 7(x)"]]
  expect comparison.interference.map(each => each.kind) == [:reference]
}

test "a repeated reference keeps its meaning when the other bill changes the rewrite's target" {
  inner = [outline("1", "See paragraph (2)."), outline("2")]
  twins = outline("7", subsections: ["a", "b"].map(label => outline(label, subsections: inner)))
  again = rewrite("7(a)(1)", "See paragraph (2).", numbering: "current")
  comparison = compared(code_of([twins]), "7", [renumber("7", "a>b b>a")], [again])
  expect problems_by_order(comparison)[0] == ["7(a)(1): B's paragraph (2) renumbered to 7(b)(2)"]
}

test "a rewrite's references are told apart, however much of it the other bill wrote first" {
  holder = outline("8", subsections: [outline("a", "See § 6. Go"), outline("b")])
  comparison = compared(
    code_of([outline("6"), outline("7"), holder]),
    "8",
    [replace_words("8", "6. Go", "7. See § 9"), rewrite("8(b)", "now")],
    [rewrite("8(a)", "See § 7. See § 6. See § 7 now"), replace_words("8", "now", "of title 5")],
  )

  expect problems_by_order(comparison)[0] == ["B2 ambiguous"]
}

test "a reference that one bill inserts becomes the other's when its rewrite repeats it" {
  comparison = compared(
    code_citing("See below."),
    "8",
    [replace_words("8", "below", "section 7(b)")],
    [renumber("7", "b>x"), add_b, rewrite("8", "See section 7(b).")],
  )

  expect own_text(comparison.results[0].shown.value) == "See [-below-][+section 7(b)+]."
  expect problems_by_order(comparison)[0] == []
  expect comparison.interference.any(each => each.kind is :instruction and each.bill == "A")
}

test "a shared start and end may join parts of the other bill's references, and that breaks none" {
  comparison = compared(
    code_citing(""),
    "8",
    [rewrite("8", "See section 7(b). See section 7(a).")],
    [rewrite("8", "See section 7(a).")],
  )

  expect problems_by_order(comparison) == [[], []]
}

test "of a rewrite and a strike, the later one alone writes a reference whose labels it replaces" {
  text = "See section 7(b)."
  comparison =
    compared(code_citing(text), "8", [rewrite("8", text)], [replace_words("8", "7(b)", "6(a)")])
  expect problems_by_order(comparison) == [[], []]
}

test "a label in a shared start isn't traced to the supplied reference that it was part of" {
  comparison = compared(
    code_citing("See section 7(a). See section 7(b)."),
    "8",
    [rewrite("8", "See section 7(b).")],
    [strike(passage("8", "7", :each), "7")],
  )

  expect problems_by_order(comparison) == [[], []]
}

// ## Supplied references that a rewrite leaves unmarked
// intent.tests tries these rules among generated instructions.

const toll: Str = "Pay $5 under section 7(a)."
const raise = rewrite("8", "Pay $6 under section 7(a).")
const move_a = renumber("7", "a>x")
const add_a = add("before", "7(b)", outline("a", "New rule."))
const moved: Str = "8: section 7(a) renumbered to 7(x)"

test "a rewrite doesn't hide that an unmarked reference now reaches another provision" {
  shown = previewed(code_citing(toll), [move_a, add_a, raise])[1]
  expect own_text(shown) == "Pay $[-5-][+6+] under section 7(a)."
  expect problems(shown) == [moved]
  expect broken(toll, [repeal("7(a)"), renumber("7", "b>a"), raise]) == ["8: section 7(a) replaced"]
}

test "what's found of an unmarked reference is no interference" {
  comparison =
    compared(code_citing(toll), "8", [move_a, add_a, raise], [append("6(b)", "In June.")])
  expect problems_by_order(comparison) == [[moved]]
  expect comparison.interference == []
}

test "a reference that a rewrite marks is only the bill's" {
  marking = rewrite("8", "Pay $6 under section {each("7(x)", "7(a) now")}.")
  expect previewed(code_citing(toll), [move_a, add_a, marking]).map(problems) == [[], []]
}

test "an unmarked reference is checked for the rewrite's bill first" {
  comparison = compared(code_citing(toll), "8", [raise], [move_a])
  expect problems_by_order(comparison) == [["8: A's section 7(a) renumbered to 7(x)"]]
  expect comparison.interference.map(each => (each.kind, each.bill)) == [(:reference, "A")]
}

test "an unmarked reference may name a subsection that the same rewrite replaces" {
  inner = [outline("a"), outline("b")]
  code = code_of([outline("8", "Pay $5 as subsection (a) says.", inner)])
  expect previewed(code, [rewrite("8", "Pay $6 as subsection (a) says.", inner)]).map(problems)
    == [[]]
}

test "a reference is checked as supplied only if it was, and no part of it is marked" {
  (was, now, is_checked) = each(
    ("See section 7(a).", "See section 7(a).", true),
    ("See section 7(a).", "See section 7(a) again.", true),
    ("See section 7(a).", "Obey section 7(a).", true),
    ("See section 7(a).", "See sections 6 and 7(a).", true),
    ("See section 6 or 7(a).", "See section 7(a).", true),
    ("See sections 6(a) and 7(a).", "Obey sections 6(b) and 7(a).", true),
    ("See section 7(b) or (a).", "See section 7(x) or (a).", true),
    ("See section 7(b) or (a).", "Obey section 7(x) or (a).", false),
    ("See section 6(a).", "See section 7(a).", false),
    ("See section 7(b).", "See section 7(a).", false),
    ("See section 7(a)(1).", "See section 7(a).", false),
    ("See Sec. 7(a).", "See section 7(a).", false),
    ("See subsection (a) of § 7.", "See subsection (a) of section 7.", false),
    ("See § 7, subdivision (a).", "See § 7, subsection (a).", false),
    ("See subsection (a) of section 7.", "See subsection (a) of section 7 too.", true),
    ("See section 7(a) of title 5.", "See section 7(a).", false),
  )

  expect broken(was, [move_a, add_a, rewrite("8", now)]) == if is_checked { [moved] } else { [] }
}

test "a heading that a rewrite repeats is checked as its text is" {
  code = code_of([mooring, outline("8", heading: "On § 7(b)")])
  again = rewrite("8", "Pay.", heading: "On § 7(b)")
  expect problems(previewed(code, [renumber("7", "b>x"), add_b, again])[1])
    == ["8: section 7(b) renumbered to 7(x)"]
}

test "a subsection may be replaced by any rewrite that repeats the reference, but by no other" {
  inner = [outline("a")]
  code = code_of([outline("7", "Pay $5 under subsection (a).", inner), outline("8", toll)])
  six = rewrite("7", "Pay $6 under subsection (a).", inner)
  seven = rewrite("7", "Pay $7 under subsection (a).", inner)
  expect previewed(code, [six, seven, raise]).map(problems) == [[], ["8: section 7(a) replaced"]]
  expect problems_by_order(compared(code, "7", [six], [seven])) == [[], []]
}
