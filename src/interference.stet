// The ways in which two bills get in each other's way, within one section.
import json { Json }
import unicode
import ./draft { Attempt, Draft }
import ./markup { Source }
import ./section { Field, Id, Section }
import ./view { SectionView }

pub type Kind =
  | order        // The law depends on which bill comes first.
  | instruction  // An instruction does something else after the other bill than it does alone.
  | reference    // One bill breaks a reference that the other inserts.
  | overlap      // None of those, but both bills insert at the same place.

pub data Interference is Json {
  kind: Kind,
  bill: Text? = none,  // the one that's interfered with
  instruction: Int? = none,
  message: Text,
}

type Effect = refused | applied(struck: List<StruckText>)

// Some words, which are told from others that are spelled the same by where they came from.
data StruckText {
  provision: Id?,  // as it's known when the striking bill is alone
  field: Field,
  inserted_by: Source?,
  offset: Int,  // in the text that the code or that instruction put there
  text: Text,
}

// Compares a bill's instructions for a section, alone and after the bill `other`.
pub fn with_instructions(alone: Draft, after: Draft, other: Str) -> List<Interference> {
  later = effects(after, alone.section)
  effects(alone, alone.section).filter_map((source, effect) => {
    change = try describe(effect, later[source])
    Interference {
      kind: :instruction,
      bill: source.bill,
      instruction: source.instruction,
      message: "it {change} after {other}",
    }
  })
}

fn describe(alone: Effect, later: Effect) -> Str? {
  if alone == later { return none }
  if later is :refused { return "can't be applied" }
  if alone is :refused { "can only be applied" } else { "strikes different text" }
}

fn effects(draft: Draft, alone: Section) -> Map<Source, Effect> {
  struck = struck_texts(draft.section, alone)
  Map.of(draft.attempts, attempt => (attempt.source, effect_of(attempt, struck)))
}

fn effect_of(attempt: Attempt, struck: Map<Source, List<StruckText>>) -> Effect {
  if attempt.outcome is :refused(_) { return :refused }
  :applied(struck.get(attempt.source) else [])
}

// All that each instruction struck.
fn struck_texts(section: Section, alone: Section) -> Map<Source, List<StruckText>> {
  var struck = Map<Source, List<StruckText>>()
  for id, provision in section.provisions {
    for field in Field.all {
      var offsets = Map<Source?, Int>()
      for run in provision.markup(field).runs {
        start = offsets.get(run.inserted_by) else 0
        offsets[run.inserted_by] = start + run.text.size
        by = run.struck_by else continue

        // Which gap a struck sentence takes depends on its neighbors, and doesn't matter here.
        (gap, rest) = unicode.split_prefix_where(run.text, char => char.is_space())
        if rest.is_empty() { continue }
        struck.get_or_insert(by, []).push(StruckText {
          provision: alone.counterpart(section, id),
          field,
          inserted_by: run.inserted_by,
          offset: start + gap.size,
          text: unicode.trim(rest),
        })
      }
    }
  }

  struck
}

// A reference that a bill inserts goes by the code as that bill leaves it. So if it's sound there
// and broken here, the other bill did that.
pub fn with_references(shown: SectionView) -> List<Interference> {
  shown.broken_references.filter_map(broken => {
    if not broken.was_sound { return none }
    Interference {
      kind: :reference,
      bill: try broken.written_by,
      message: "its reference to {broken.reference} in {broken.cite} is broken by the other bill",
    }
  })
}
