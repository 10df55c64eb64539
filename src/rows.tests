// Ends and spans in generated sections, compared with a plain model. The model is a list of
// indented rows of tokens, so it has no tree, no offsets and no search for words.
import ./bill { Occurrence }
import ./helpers { code_of, compared }
import ./locate { Problem }
import ./pair
import ./view
import ./writing

table Token | written: Str {
  cats      | "cats"
  catsup    | "catsup"
  gap       | "\u{a0}"
}

data Row {
  path: List<Text>,
  heading: List<Token> = [],
  text: List<Token>,
  is_repealed: Bool = false,
}

fn Row.is_in(self, outer: Row) -> Bool { @path.first_items(outer.path.size) == outer.path }

fn Row.cite(self) -> Text { "1" + @path.map(label => "({label})").join("") }

fn Row.tokens(self, part: Part) -> edit List<Token> {
  if part is :heading { @heading } else { @text }
}

fn written(tokens: [Token]) -> Text { tokens.map(token => token.written).join("") }

type Part = whole | lead_in | heading
type Which = first | second | last | only | at_end

// It strikes "cats", or from one "cats" through another.
data Cut { part: Part, opening: Which, reach: Reach, inserts: Bool }
type Reach = words(Which) | end | no_further

type Change = cut(Cut) | repeal | add

// `row` picks one of the supplied rows, or with none, the section.
data Step { row: u8?, change: Change }

// ## The model

// A row, and a token in it.
type Position = (Size, Size)

fn chosen(rows: [Row], scope: [Size], part: Part, which: Which, after: Position?) -> Position {
  var found = List<Position>()
  for row in scope {
    tokens = rows[row].tokens(part)
    for at, token in tokens {
      if token is not :cats or (after is some(start) and (row, at) <= start) { continue }
      is_at_end = row == scope.last() and tokens[at + 1..].all(each => each is :gap)
      if which is not :at_end or is_at_end { found.push((row, at)) }
    }
  }

  if which is :only and found.size > 1 { fail Problem.ambiguous }
  nth = match which {
    :second => 1
    :last => found.size - 1
    else => 0
  }

  found.get(nth) else fail Problem.missing
}

// Words at the end can't open a span.
fn Cut.allowed_reach(self) -> Reach {
  if @opening is :at_end { :no_further } else { @reach }
}

fn strike(edit rows: List<Row>, inside: [Size], cut: Cut) {
  scope = if cut.part is :whole { inside } else { inside[..1] }
  start = chosen(rows, scope, cut.part, cut.opening, after: none)
  stop: Position = match cut.allowed_reach() {
    :no_further => start
    :end => (scope[scope.size - 1], rows[scope[scope.size - 1]].tokens(cut.part).size)
    :words(which) => chosen(rows, scope, cut.part, which, after: start)
  }

  passed = scope.filter(row => start.0 < row <= stop.0)
  for row in passed {
    for at, token in rows[row].text {
      if (row, at) > stop and token is not :gap { fail Problem.ambiguous }
    }

    if scope.any(inner => inner > stop.0 and rows[inner].is_in(rows[row])) {
      fail Problem.ambiguous
    }
  }

  for row in passed { rows[row].is_repealed = true }
  var kept = List<Token>()
  for at, token in rows[start.0].tokens(cut.part) {
    here: Position = (start.0, at)
    if here < start or here > stop or (here == start and cut.inserts) { kept.push(token) }
  }

  rows[start.0].tokens(cut.part) = kept
}

fn follow(edit rows: List<Row>, cited: Row, change: Change, new_label: Str) {
  all = List.filled_by(rows.size, at => Size(at)).filter(at => rows[at].is_in(cited))
  if rows[all[0]].is_repealed { fail Problem.missing }
  inside = all.filter(at => not rows[at].is_repealed)
  match change {
    :cut(cut) => strike(edit rows, inside, cut)
    :repeal => for at in inside { rows[at].is_repealed = true }
    :add =>
      rows.insert(all[0] + all.size, Row { path: cited.path + [copy new_label], text: [:cats] })
  }
}

fn Step.cited(self, supplied: [Row]) -> read Row { supplied[Int(@row else 0) % supplied.size] }

data Outcome { law: List<view.Printed>, refused: Set<(Text, Int, Problem)> }

fn expected(supplied: [Row], bills: [(Str, [Step])]) -> Outcome {
  var rows = copy supplied, refused = Set<(Text, Int, Problem)>()
  for (name, steps) in bills {
    for at, step in steps {
      follow(edit rows, step.cited(supplied), step.change, "{name}{at}") catch problem {
        _ = refused.add((name, at + 1, problem))
      }
    }
  }

  law = rows.filter(row => not row.is_repealed).map(row => view.Printed {
    cite: row.cite(),
    heading: written(row.heading),
    text: written(row.text),
  })

  Outcome { law, refused }
}

// ## The same, for the real code

table occurrence_of(which: Which) -> Occurrence? {
  :first           => :nth(1)
  :second          => :nth(2)
  :last            => :last
  :only or :at_end => none
}

fn Cut.passage(self, cite: Str) -> Text {
  through: Text? = match @allowed_reach() {
    :no_further => none
    :end => writing.to_end
    :words(which) => writing.to_words("cats", occurrence_of(which), at_end: which is :at_end)
  }

  writing.passage(
    cite,
    "cats",
    occurrence_of(@opening),
    heading: @part is :heading,
    lead_in: @part is :lead_in,
    at_end: @opening is :at_end,
    through: through,
  )
}

fn instructions(supplied: [Row], name: Str, steps: [Step]) -> List<Text> {
  List.filled_by(steps.size, at => {
    cite = steps[at].cited(supplied).cite()
    match steps[at].change {
      :cut(cut) => writing.strike(cut.passage(cite), if cut.inserts { "cats" } else { "" })
      :repeal => writing.repeal(cite)
      :add => writing.add("at_end", cite, writing.outline("{name}{at}", "cats"))
    }
  })
}

fn outline_of(rows: [Row], row: Row) -> Text {
  own = rows.filter(inner => inner.path.size == row.path.size + 1 and inner.is_in(row))
  subsections = own.map(inner => outline_of(rows, inner))
  writing.outline(row.path.last() else "1", written(row.text), subsections, written(row.heading))
}

fn outcome_of(result: pair.Result) -> Outcome {
  shown = result.shown.value
  Outcome {
    law: shown.law(),
    refused: Set.of(shown.unapplied.map(each => (each.bill, each.instruction, each.problem))),
  }
}

// ## Generated sections

const texts: List<List<Token>> = [
  [:cats],
  [:cats, :gap, :cats, :gap],
  [:gap, :cats, :gap, :catsup],
  [:catsup, :gap, :cats],
  [:gap],
  [],
]

data Line { indent: u8, heading: u8, text: u8 }
type Lines = List<Line> where 3 <= it.size <= 7
type Steps = List<Step> where 1 <= it.size <= 3

fn rows_of(lines: [Line]) -> List<Row> {
  var rows = List<Row>(), path = List<Text>()
  for at, line in lines {
    if at > 0 { path = path[..Int(line.indent) % (path.size + 1)] + ["{at}"] }
    rows.push(Row {
      path,
      heading: texts[Int(line.heading) % texts.size],
      text: texts[Int(line.text) % texts.size],
    })
  }

  rows
}

fn expect_agreement(rows: [Row], first: [Step], second: [Step]) {
  code = code_of([outline_of(rows, rows[0])])
  both = compared(code, "1", instructions(rows, "A", first), instructions(rows, "B", second))
  expect outcome_of(both.results[0]) == expected(rows, [("A", first), ("B", second)])
  expect outcome_of(both.results[both.results.size - 1])
    == expected(rows, [("B", second), ("A", first)])
}

test "each order of two bills agrees with the model" (lines: Lines, first: Steps, second: Steps) {
  expect_agreement(rows_of(lines), first, second)
}

test "every kind of span through a section agrees with the model" (lines: Lines, other: Step) {
  for opening in Which.all {
    for reach in Which.all.map(which => Reach.words(which)) + [Reach.end] {
      cut = Cut { part: :whole, opening, reach, inserts: opening is :first }
      expect_agreement(rows_of(lines), [Step { row: none, change: :cut(cut) }], [other])
    }
  }
}
