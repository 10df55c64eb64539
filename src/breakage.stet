// Finds the cross-references that don't reach what their writers meant.
import json { Json }
import ./enactment { Enactment }
import ./markup { Source }
import ./references { Reference }
import ./section { Id, Lookup, Mention, Numbering, Section, top }

pub type Fault =
  | missing     // Nothing has that citation.
  | ambiguous   // Several provisions have it.
  | repealed    // What it meant is gone.
  | replaced    // What it meant is gone or was never added, and another provision has its citation.
  | renumbered  // What it meant has another citation.

pub data BrokenReference {
  cite: Text,  // the provision that holds the reference
  reference: Text,
  problem: Fault,
  now_at: Text?,      // where a renumbered provision went
  written_by: Text?,  // the bill that inserted the reference
  already_broken: Bool,
  was_sound: Bool = false,  // It named one provision for its writer.
}

pub BrokenReference is Json { skip was_sound }

// What a reference named for its writer, as a provision of the section that's shown.
type Meaning = provision(Id) | never_added | nothing

pub fn in_section(enactment: Enactment, number: Str) -> List<BrokenReference> {
  home = enactment.section(number) else return []
  supplied = enactment.code.sections.get(number)?.mentions() else []
  known = Set.of(supplied.map(identity))
  home.mentions()
    .filter_map(mention => check(enactment, number, home, mention, known.has(identity(mention))))
}

// What stays the same about a reference when the text around it changes.
fn identity(mention: Mention) -> (Id, Text) { (mention.id, "{mention.reference}") }

// A reference means what it named for its writer: in the supplied code, or if a bill inserted any
// of its labels, in the code as that bill alone would leave it.
fn check(
  enactment: Enactment,
  number: Str,
  home: Section,
  mention: Mention,
  was_supplied: Bool,
) -> BrokenReference? {
  reference = mention.reference
  markup = home.provisions[mention.id].markup(mention.field)
  writer = reference.spans.filter_map(span => markup.inserter(span)).first()
  cited_number: Str = if reference.level is :section { reference.labels[0] } else { number }
  cited = enactment.section(cited_number)
  meant: Meaning = match writer {
    some(by) => meaning_alone(enactment, cited_number, mention, by)
    none if look_up(cited, mention.id, reference, :original) is :found(id) => :provision(id)
    none => :nothing
  }

  now = look_up(cited, mention.id, reference, :current)
  (problem, now_at) = try fault(cited, mention, meant, now)
  BrokenReference {
    cite: "{home.citation(mention.id)}",
    reference: "{reference}",
    problem,
    now_at,
    written_by: writer?.bill,
    already_broken: was_supplied and writer is none and meant is :nothing,
    was_sound: meant is not :nothing,
  }
}

// `number` is that of the section that the reference points into.
fn meaning_alone(enactment: Enactment, number: Str, mention: Mention, by: Source) -> Meaning {
  alone = enactment.section_alone(by.bill, number) else return :nothing
  holder = if mention.reference.level is :section {
    top
  } else {
    enactment.drafts[number].place_alone(alone, mention.id, by) else return :nothing
  }

  :found(meant) = look_up(alone, holder, mention.reference, :current) else return :nothing
  shown = enactment.section(number) else panic("a pair has each section that its bills have")
  if shown.counterpart(alone, meant) is some(id) { :provision(id) } else { :never_added }
}

// Also returns a renumbered provision's new citation.
fn fault(cited: read Section?, mention: Mention, meant: Meaning, now: Lookup) -> (Fault, Text?)? {
  if meant is :never_added {
    return (if now is :missing { :missing } else { :replaced }, none)
  }

  if meant is :provision(id) and cited is some(section) {
    if now == :found(id) { return none }
    if not section.provisions[id].is_in_force() {
      return (if now is :missing { :repealed } else { :replaced }, none)
    }

    // If the reference still fits it, then a nearer provision has those labels too.
    if still_fits(section, mention, id) { return (:ambiguous, none) }
    return (:renumbered, "{section.citation(id)}")
  }

  match now {
    :found(_) => none
    :missing => (:missing, none)
    :ambiguous => (:ambiguous, none)
  }
}

// True if the labels lead to this provision from the top, or from one that's around the reference.
fn still_fits(section: Section, mention: Mention, id: Id) -> Bool {
  labels = mention.reference.labels
  if section.citation(id).labels.last_items(labels.size) != labels { return false }
  from = section.lineage(id).get(labels.size) else return true
  mention.reference.level is not :section and section.lineage(mention.id).has(from)
}

// `holder` is the provision that has the reference, and only matters if that names no section.
fn look_up(cited: read Section?, holder: Id, reference: Reference, numbering: Numbering) -> Lookup {
  section = cited else return :missing
  labels = reference.labels
  from = match reference.level {
    :section => top
    :subsection => section.lineage(holder).last() else panic("a mention is in a section")

    // Sections differ in which level has their paragraphs, so the nearest one with the label
    // counts.
    :paragraph | :subparagraph | :clause | :subclause => section.lineage(holder)
        .first_where(id => not section.subsections_named(id, labels[0], numbering).is_empty())
      else return :missing
  }

  section.find(from, labels, numbering)
}
