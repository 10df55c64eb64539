// Generated bills, compared with a plain model of one section. The model keeps each subsection as
// sentences of words, so it needs no offsets, no markup and no parsing.
import ./bill { Occurrence, Reading }
import ./helpers { code_of, comparisons }
import ./locate { Problem }
import ./markup { Source }
import ./pair { Comparison }
import ./view { SectionView }
import ./writing { add, outline, passage, renumber, repeal, rewrite, strike }

type Letter = a | b | c | d
type Word = cats | catsup | dogs
type Nth = Int where 1 <= it <= 3
type Sentence = List<Word> where 1 <= it.size <= 2
type Sentences = List<Sentence> where it.size <= 3
type Which = only | each | last | nth(Nth)

data Cite { letter: Letter, numbering: Reading? }

type Step =
  | replace(within: Cite?, word: Word, which: Which, by: Word)  // none cites the whole section
  | strike_sentence(Cite, Nth)
  | repeal(Cite)
  | rewrite(Cite, Sentences)
  | renumber(Cite, to: Letter)
  | add_after(Cite, Letter)

type Steps = List<Step> where it.size <= 8

data Naming { letter: Letter, by: Source? = none }

data Subsection {
  namings: List<Naming>,  // All that it has had, in order. No two subsections have the same first.
  sentences: List<List<Word>>,
  is_repealed: Bool = false,
}

data Model { subsections: List<Subsection> }

// An instruction, and the section as it would find it if its bill were alone.
data Turn { by: Source, alone: Model }

const supplied = Model {
  subsections: [
    Subsection {
      namings: [Naming { letter: :a }],
      sentences: [[:cats], [:catsup, :dogs], [:dogs]],
    },
    Subsection { namings: [Naming { letter: :b }], sentences: [[:cats, :cats], [:catsup]] },
    Subsection { namings: [Naming { letter: :c }], sentences: [[:dogs]] },
  ],
}

fn sentence_of(words: [Word]) -> Text { "The {words.map(word => word.name).join(" ")} stay." }

fn Subsection.text(self) -> Text { @sentences.map(words => sentence_of(words)).join(" ") }

fn Subsection.letter(self) -> Letter { @namings[@namings.size - 1].letter }

fn Subsection.has_now(self, letter: Letter) -> Bool { not @is_repealed and @letter() == letter }

fn Subsection.has_had(self, letter: Letter) -> Bool { @namings.any(each => each.letter == letter) }

fn Subsection.had_from_code_or(self, bill: Str, letter: Letter) -> Bool {
  @namings.any(each => each.letter == letter and (each.by is none or each.by?.bill == bill))
}

fn Model.only(self, fits: fn(Subsection) -> Bool) -> Size? {
  if @subsections.count(fits) > 1 { fail Problem.ambiguous }
  @subsections.find_where(fits)
}

fn Model.find(self, cite: Cite, turn: Turn) -> Size {
  found = match cite.numbering {
    some(:original) => @only(each => each.namings[0] == Naming { letter: cite.letter })
    some(:current) => @only(each => each.has_now(cite.letter))
    none => {
      _ = @only(each => each.had_from_code_or(turn.by.bill, cite.letter))
      match turn.alone.only(each => each.has_had(cite.letter)) {
        some(meant) => @only(each => each.namings[0] == turn.alone.subsections[meant].namings[0])
        none => @only(each => each.has_had(cite.letter))
      }
    }
  }

  at = found else fail Problem.missing
  if @subsections[at].is_repealed { fail Problem.missing }
  at
}

fn Model.replace(edit self, only_in: Size?, word: Word, which: Which, by: Word) {
  var places = List<(Size, Size, Size)>()
  for i, subsection in @subsections {
    if subsection.is_repealed or (only_in is some(at) and at != i) { continue }
    for j, sentence in subsection.sentences {
      for k, found in sentence {
        if found == word { places.push((i, j, k)) }
      }
    }
  }

  if places.is_empty() { fail Problem.missing }
  if which is :only and places.size > 1 { fail Problem.ambiguous }
  if which is :nth(n) { places = [places.get(n - 1) else fail Problem.missing] }
  if which is :last { places = [places[places.size - 1]] }
  for (i, j, k) in places { @subsections[i].sentences[j][k] = by }
}

fn Model.follow(edit self, step: Step, turn: Turn) {
  match step {
    :replace(within, word, which, by) => {
      only_in = within.map(cite => @find(cite, turn))
      @replace(only_in, word, which, by)
    }
    :strike_sentence(cite, n) => {
      at = @find(cite, turn)
      if n > @subsections[at].sentences.size { fail Problem.missing }
      _ = @subsections[at].sentences.remove(n - 1)
    }
    :repeal(cite) => {
      at = @find(cite, turn)
      @subsections[at].is_repealed = true
    }
    :rewrite(cite, sentences) => {
      at = @find(cite, turn)
      @subsections[at].sentences = sentences.map(words => copy words[..])
    }
    :renumber(cite, to) => {
      at = @find(cite, turn)
      if @subsections.find_where(other => other.has_now(to)) is some(holder) and holder != at {
        fail Problem.label_taken
      }

      @subsections[at].namings.push(Naming { letter: to, by: turn.by })
    }
    :add_after(cite, letter) => {
      at = @find(cite, turn)
      if @subsections.any(other => other.has_now(letter)) { fail Problem.label_taken }
      @subsections.insert(at + 1, Subsection {
        namings: [Naming { letter, by: turn.by }],
        sentences: [[:cats]],
      })
    }
  }
}

// The law's lines, and the instructions that were refused.
data Outcome { law: List<Text>, refused: Set<(Text, Int, Problem)> }

fn expected(bills: [(Str, [Step])]) -> Outcome {
  var model = copy supplied, refused = Set<(Text, Int, Problem)>()
  for (name, steps) in bills {
    var alone = copy supplied
    for at, step in steps {
      turn = Turn { by: Source { bill: name, instruction: at + 1 }, alone }
      model.follow(step, turn) catch problem { _ = refused.add((name, at + 1, problem)) }
      alone.follow(step, turn) catch _ {}
    }
  }

  law = model.subsections
    .filter(each => not each.is_repealed)
    .map(each => "1({each.letter()}) {each.text()}")
  Outcome { law, refused }
}

// ## The same steps, for the real code

fn Cite.text(self) -> Text { "1({@letter})" }

table occurrence_of(which: Which) -> Occurrence? {
  :only   => none
  :each   => :each
  :last   => :last
  :nth(n) => :nth(n)
}

fn instruction(step: Step) -> Text {
  match step {
    :replace(within, word, which, by) => {
      (cite, numbering) = (within?.text() else "1", within?.numbering?.name)
      strike(passage(cite, word.name, occurrence_of(which), numbering: numbering), by.name)
    }
    :strike_sentence(cite, n) =>
      strike(passage(cite.text(), sentence: :nth(n), numbering: cite.numbering?.name))
    :repeal(cite) => repeal(cite.text(), cite.numbering?.name)
    :rewrite(cite, sentences) => {
      text = sentences.map(words => sentence_of(words)).join(" ")
      rewrite(cite.text(), text, numbering: cite.numbering?.name)
    }
    :renumber(cite, to) => renumber("1", "{cite.letter}>{to}", cite.numbering?.name)
    :add_after(cite, letter) =>
      add("after", cite.text(), outline(letter.name, "The cats stay."), cite.numbering?.name)
  }
}

// Returns none if neither bill has a step.
fn real_comparison(first: [Step], second: [Step]) -> Comparison? {
  subsections = supplied.subsections.map(each => outline(each.letter().name, each.text()))
  code = code_of([outline("1", subsections: subsections)])
  comparisons(code, first.map(instruction), second.map(instruction)).first()
}

fn outcome_of(shown: SectionView) -> Outcome {
  Outcome {
    law: shown.law()[1..].map(each => "{each.cite} {each.text}"),
    refused: Set.of(shown.unapplied.map(each => (each.bill, each.instruction, each.problem))),
  }
}

// What a reader gets by leaving out all that's marked as added or inserted.
fn without_additions(shown: SectionView) -> List<Text> {
  shown.provisions[1..].filter(each => each.added_by is none).map(each => {
    text = each.text.filter(run => run.inserted_by is none).map(run => run.text).join("")
    "{each.was else each.cite} {text}"
  })
}

test "each order of two bills agrees with the model" (first: Steps, second: Steps) {
  comparison = real_comparison(first, second) else {
    expect first.is_empty() and second.is_empty()
    return
  }

  forward = expected([("A", first), ("B", second)])
  backward = expected([("B", second), ("A", first)])
  shown = comparison.results.map(each => each.shown.value)
  expect outcome_of(shown[0]) == forward
  expect outcome_of(shown[shown.size - 1]) == backward
  expect comparison.order_matters == (forward.law != backward.law)
  for each in shown { expect without_additions(each) == expected([]).law }

  // An instruction that one bill costs the other is never passed over.
  alone = expected([("A", first)]).refused.union(expected([("B", second)]).refused)
  if forward.refused.size != alone.size or backward.refused.size != alone.size {
    expect not comparison.interference.is_empty()
  }
}

test "no bill interferes with an empty one" (steps: Steps) {
  comparison = real_comparison(steps, []) else return
  expect comparison.interference == [] and comparison.results.size == 1
}
