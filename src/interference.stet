// The ways in which two bills get in each other's way, within one section.
import json { Json }
import ./draft { Attempt, Draft }
import ./markup { Source }
import ./section { Section }
import ./view { SectionView }

pub type Kind =
  | order        // The law depends on which bill comes first.
  | instruction  // An instruction does something else after the other bill than it does alone.
  | reference    // One bill breaks a reference that the other inserts.
  | overlap      // None of those, but both bills insert at the same place.

pub data Interference is Json {
  kind: Kind,
  bill: Text? = none,  // the one that's interfered with
  instruction: Int? = none,
  message: Text,
}

type Effect = refused | applied(struck: Text)

// Compares a bill's instructions for a section, alone and after the bill `other`.
pub fn with_instructions(alone: Draft, after: Draft, other: Str) -> List<Interference> {
  later = effects(after)
  effects(alone).filter_map((source, effect) => {
    change = try describe(effect, later[source])
    Interference {
      kind: :instruction,
      bill: source.bill,
      instruction: source.instruction,
      message: "it {change} after {other}",
    }
  })
}

fn describe(alone: Effect, later: Effect) -> Str? {
  if alone == later { return none }
  if later is :refused { return "can't be applied" }
  if alone is :refused { "can only be applied" } else { "strikes different text" }
}

fn effects(draft: Draft) -> Map<Source, Effect> {
  struck = struck_text(draft.section)
  Map.of(draft.attempts, attempt => (attempt.source, effect_of(attempt, struck)))
}

fn effect_of(attempt: Attempt, struck: Map<Source, Text>) -> Effect {
  if attempt.outcome is :refused(_) { return :refused }

  // Which gap a struck sentence takes depends on its neighbors, and doesn't matter here.
  :applied(if struck.get(attempt.source) is some(text) { text.trim() } else { "" })
}

// All that each instruction struck.
fn struck_text(section: Section) -> Map<Source, Text> {
  var struck = Map<Source, Text>()
  for provision in section.provisions {
    for run in provision.heading.runs + provision.text.runs {
      if run.struck_by is some(source) { struck.get_or_insert(source, "").add(run.text) }
    }
  }

  struck
}

// A reference that a bill inserts goes by the code as that bill leaves it. So if it's sound there
// and broken here, the other bill did that.
pub fn with_references(shown: SectionView) -> List<Interference> {
  shown.broken_references.filter_map(broken => {
    if not broken.was_sound { return none }
    Interference {
      kind: :reference,
      bill: try broken.written_by,
      message: "its reference to {broken.reference} in {broken.cite} is broken by the other bill",
    }
  })
}
