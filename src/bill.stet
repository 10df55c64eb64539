// A bill's instructions, as a client writes them.
import json { Json }
import ./citation { Citation, Label }
import ./section { Outline }

// Which sentence of a provision, counting from 1.
pub type Ordinal = nth(Count) | last

// Which of the places where some words appear.
pub type Occurrence = nth(Count) | last | each

pub type Count = Int where it >= 1
pub type Phrase = Text where it.size > 0, "can't be empty"

// A drafter may say that a citation goes by the supplied code's labels, or by those in force when
// the instruction's turn comes.
pub type Reading = original | current

// A whole provision.
pub data Target is Json { cite: Citation, numbering: Reading? = none }

// Some text in a provision. Each optional field but the last narrows it further.
pub data Passage is Json {
  cite: Citation,
  numbering: Reading? = none,
  heading: Bool = false,
  sentence: Ordinal? = none,
  lead_in: Bool = false,  // leaves out the subsections
  words: Phrase? = none,
  occurrence: Occurrence? = none,
  at_end: Bool = false,
  through: Through? = none,  // makes the words the opening of a span
}
  where occurrence is none or words is not none, "an occurrence needs words",
    not lead_in or words is not none, "lead_in needs words",
    not lead_in or (not heading and sentence is none), "lead_in can't go with heading or sentence",
    not at_end or words is not none, "at_end needs words",
    not at_end or occurrence is none, "at_end can't go with an occurrence",
    through is none or words is not none, "through needs words",
    through is none or not at_end, "at_end can't go with through",
    through is none or occurrence is not some(:each), "a span can't open at each occurrence"

// Where a span stops.
pub type Through = end(End) | words(Closing)

pub Through is Json { tag = :untagged }

pub type End = | end

pub data Closing { words: Phrase, occurrence: Occurrence? = none, at_end: Bool = false }
  where not at_end or occurrence is none, "at_end can't go with an occurrence",
    occurrence is not some(:each), "a span can't close at each occurrence"

pub fn Passage.target(self) -> Target { Target { cite: @cite, numbering: @numbering } }

pub type Side = before | after
pub type Position = before | after | at_end

pub data Strike { target: Passage, insert: Text = "" }

pub data Insert { target: Passage, side: Side, text: Phrase }
  where target.through is none, "an insert can't have through"

pub data Repeal { target: Target }

// Amends a provision "to read as follows". It keeps its label, and its subsections are replaced.
pub data Rewrite {
  target: Target,
  heading: Text? = none,  // none leaves the heading alone
  text: Text,
  subsections: List<Outline> = [],
}

// Gives some of the target's subsections new labels, all at once, so they may shift or swap.
pub data Renumber { target: Target, labels: List<Relabeling> }
  where not labels.is_empty(), "needs at least one label"

pub data Relabeling { from: Label, to: Label }

pub data AddSection { section: Outline }

pub data Add { target: Target, position: Position, subsection: Outline }
  where position is :at_end or target.cite.labels.size > 1, "can't go before or after a section"

pub type Instruction =
  | strike(Strike)
  | insert(Insert)
  | repeal(Repeal)
  | rewrite(Rewrite)
  | renumber(Renumber)
  | add(Add)
  | add_section(AddSection)

pub Instruction is Json { tag = :member("op") }

// The number of the one section that this instruction can change.
pub fn Instruction.section(self) -> Str {
  match self {
    :strike(strike) => strike.target.cite.section()
    :insert(insert) => insert.target.cite.section()
    :repeal(repeal) => repeal.target.cite.section()
    :rewrite(rewrite) => rewrite.target.cite.section()
    :renumber(renumber) => renumber.target.cite.section()
    :add(add) => add.target.cite.section()
    :add_section(add) => add.section.label
  }
}

pub type Bill {
  pub readonly name: Text,
  pub readonly instructions: List<Instruction>,
  pub readonly by_section: Map<Text, List<Size>>,  // the instructions' positions, in order
}
  claim every at, instruction in @instructions {
    @by_section.get(instruction.section()) is some(positions) and positions.has(at)
  }
  claim every number, positions in @by_section {
    every nth, at in positions {
      at < @instructions.size
        and @instructions[at].section() == number
        and (nth == 0 or positions[nth - 1] < at)
    }
  }

pub fn Bill.new(name: Str, take instructions: List<Instruction>) -> Bill {
  claim result.name == name and result.instructions == old instructions

  var by_section = Map<Text, List<Size>>()
  for at, instruction in instructions {
    by_section.get_or_insert(instruction.section(), []).push(at)
  }

  Bill { name, instructions, by_section }
}

pub Ordinal is Shown {
  fn text(self) -> Text {
    if self is :nth(n) { "{n}" } else { "last" }
  }
}

pub Ordinal is FromText {
  is_number = true
  misfit = "must be a number from 1, or last"

  fn read(text: Str) -> Ordinal? {
    if text == "last" { :last } else { :nth(try read_count(text)) }
  }
}

pub Occurrence is Shown {
  fn text(self) -> Text {
    match self {
      :nth(n) => "{n}"
      :last => "last"
      :each => "each"
    }
  }
}

pub Occurrence is FromText {
  is_number = true
  misfit = "must be a number from 1, last or each"

  fn read(text: Str) -> Occurrence? {
    match text {
      "last" => :last
      "each" => :each
      else => :nth(try read_count(text))
    }
  }
}

fn read_count(text: Str) -> Count? { Count.of(try text.to_int()) }
