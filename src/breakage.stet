// Finds the cross-references that don't reach what their writers meant.
import json { Json }
import ./authorship { Authored, Wording }
import ./enactment { Enactment }
import ./markup { Source }
import ./references { Reference }
import ./section { Id, Lookup, Mention, Numbering, Section, top }

pub type Fault =
  | missing     // Nothing has that citation.
  | ambiguous   // Several provisions have it.
  | repealed    // What it meant is gone.
  | replaced    // Another provision, or another law, now stands in for what it meant.
  | renumbered  // What it meant has another citation.

pub data BrokenReference {
  cite: Text,  // the provision that holds the reference
  reference: Text,
  problem: Fault,
  now_at: Text?,      // where a renumbered provision went
  written_by: Text?,  // the bill that inserted the reference
  already_broken: Bool,
  was_sound: Bool = false,  // It named one provision for its writer.
}

pub BrokenReference is Json { skip was_sound }

// What a reference named for its writer, as a provision of a section that's shown.
type Meaning = provision(number: Text, id: Id) | never_added | nothing

// A reference is checked in two ways, and the first that finds it broken reports it.
// 1. As written: it has to reach what it named for each bill that wrote any of its labels, in the
//    code as that bill alone would leave it. A rewrite writes all of its text, marked or not.
// 2. As supplied: if no bill wrote it, or a rewrite only repeated it, it has to reach what it names
//    in the supplied code. That's waived for a subsection which the same rewrite replaces.
pub fn in_section(enactment: Enactment, number: Str) -> List<BrokenReference> {
  home = enactment.section(number) else return []
  authorship.in_section(enactment, number, home).filter_map(authored => {
    check_as_written(enactment, number, home, authored)
      else check_as_supplied(enactment, number, home, authored)
  })
}

// If it fails several writers, one for whom it named a provision comes first.
fn check_as_written(
  enactment: Enactment,
  number: Str,
  home: Section,
  authored: Authored,
) -> BrokenReference? {
  broken = authored.wordings.filter_map(wording => {
    meant = meaning_alone(enactment, number, authored.mention.id, wording)
    check(enactment, number, home, authored, meant, wording.by)
  })

  broken.first_where(each => each.was_sound) else broken.first()
}

fn check_as_supplied(
  enactment: Enactment,
  number: Str,
  home: Section,
  authored: Authored,
) -> BrokenReference? {
  if authored.provenance is :written { return none }
  meant = meaning_supplied(enactment, number, authored.mention)
  if authored.provenance is :repeated
      and meant is :provision(cited, id)
      and cited == number
      and is_replaced_by_rewrite(home, id, authored.mention) {
    return none
  }

  check(enactment, number, home, authored, meant, writer: none)
}

// True if the provision was repealed by a rewrite of the text that has the mention.
fn is_replaced_by_rewrite(home: Section, id: Id, mention: Mention) -> Bool {
  home.provisions[id].repealed_by is some(by)
    and home.provisions[mention.id].markup(mention.field).has_rewrite(by)
}

// Returns none if the reference still reaches what was meant.
fn check(
  enactment: Enactment,
  number: Str,
  home: Section,
  authored: Authored,
  meant: Meaning,
  writer: read Source?,
) -> BrokenReference? {
  mention = authored.mention
  (problem, now_at) = try fault(enactment, cited_number(mention.reference, number), mention, meant)
  BrokenReference {
    cite: "{home.citation(mention.id)}",
    reference: "{mention.reference}",
    problem,
    now_at,
    written_by: writer?.bill,
    already_broken: authored.provenance is :supplied and meant is :nothing,
    was_sound: meant is not :nothing,
  }
}

// The section that a reference points into, if it stands in the section `home`.
fn cited_number(reference: Reference, home: Str) -> Str {
  if reference.level is :section { reference.labels[0] } else { home }
}

fn meaning_supplied(enactment: Enactment, home: Str, mention: Mention) -> Meaning {
  if mention.reference.is_other_law { return :nothing }
  number = cited_number(mention.reference, home)
  found = look_up(enactment.section(number), mention.id, mention.reference, :original)
  if found is :found(id) { :provision(number, id) } else { :nothing }
}

// `id` is the provision that has the reference.
fn meaning_alone(enactment: Enactment, home: Str, id: Id, wording: Wording) -> Meaning {
  if wording.reference.is_other_law { return :nothing }
  number = cited_number(wording.reference, home)
  alone = enactment.section_alone(wording.by.bill, number) else return :nothing
  holder = if wording.reference.level is :section {
    top
  } else {
    enactment.drafts[number].place_alone(alone, id, wording.by) else return :nothing
  }

  :found(meant) = look_up(alone, holder, wording.reference, :current) else return :nothing
  shown = enactment.section(number) else panic("a pair has each section that its bills have")
  if shown.counterpart(alone, meant) is some(same) {
    :provision(number, same)
  } else {
    :never_added
  }
}

// `cited` is the section that the reference now points into. Also returns a renumbered provision's
// new citation.
fn fault(enactment: Enactment, cited: Str, mention: Mention, meant: Meaning) -> (Fault, Text?)? {
  if mention.reference.is_other_law {
    return if meant is :nothing { none } else { (:replaced, none) }
  }

  now = look_up(enactment.section(cited), mention.id, mention.reference, :current)
  if meant is :never_added {
    return (if now is :missing { :missing } else { :replaced }, none)
  }

  if meant is :provision(number, id) {
    if number == cited and now == :found(id) { return none }
    section = enactment.section(number) else panic("the provision was found there")
    if not section.provisions[id].is_in_force() {
      return (if now is :missing { :repealed } else { :replaced }, none)
    }

    // If the reference still fits it, then a nearer provision has those labels too.
    if number == cited and still_fits(section, mention, id) { return (:ambiguous, none) }
    return (:renumbered, "{section.citation(id)}")
  }

  match now {
    :found(_) => none
    :missing => (:missing, none)
    :ambiguous => (:ambiguous, none)
  }
}

// True if the labels lead to this provision from the top, or from one that's around the reference.
fn still_fits(section: Section, mention: Mention, id: Id) -> Bool {
  labels = mention.reference.labels
  if section.citation(id).labels.last_items(labels.size) != labels { return false }
  from = section.lineage(id).get(labels.size) else return true
  mention.reference.level is not :section and section.lineage(mention.id).has(from)
}

// `holder` is the provision that has the reference, and only matters if that names no section.
fn look_up(cited: read Section?, holder: Id, reference: Reference, numbering: Numbering) -> Lookup {
  section = cited else return :missing
  labels = reference.labels
  from = match reference.level {
    :section => top
    :subsection => section.lineage(holder).last() else panic("a mention is in a section")

    // Sections differ in which level has their paragraphs, so the nearest one with the label
    // counts.
    :paragraph | :subparagraph | :clause | :subclause => section.lineage(holder)
        .first_where(id => not section.subsections_named(id, labels[0], numbering).is_empty())
      else return :missing
  }

  section.find(from, labels, numbering)
}
