// Finds the cross-references that don't reach what their writers meant.
import json { Json }
import ./enactment { Enactment }
import ./section { Id, Lookup, Mention, Numbering, Section, top }

pub type Fault =
  | missing     // Nothing has that citation.
  | ambiguous   // Several provisions have it.
  | repealed    // What it meant is gone.
  | replaced    // What it meant is gone, and another provision has its citation.
  | renumbered  // What it meant has another citation.

pub data BrokenReference is Json {
  cite: Text,  // the provision that holds the reference
  reference: Text,
  problem: Fault,
  now_at: Text?,      // where a renumbered provision went
  written_by: Text?,  // the bill that inserted the reference
  already_broken: Bool,
}

pub fn in_section(enactment: Enactment, number: Str) -> List<BrokenReference> {
  home = enactment.section(number) else return []
  supplied = enactment.code.sections.get(number)?.mentions() else []
  known = Set.of(supplied.map(identity))
  home.mentions()
    .filter_map(mention => check(enactment, home, mention, known.has(identity(mention))))
}

// What stays the same about a reference when the text around it changes.
fn identity(mention: Mention) -> (Id, Text) { (mention.id, "{mention.reference}") }

// A reference means what it named for its writer: in the supplied code, or if a bill inserted any
// of its labels, in the code as that bill alone would leave it.
fn check(
  enactment: Enactment,
  home: Section,
  mention: Mention,
  was_supplied: Bool,
) -> BrokenReference? {
  reference = mention.reference
  markup = home.provisions[mention.id].markup(mention.field)
  written_by = reference.spans.filter_map(span => markup.inserter(span)).first()?.bill
  numbering: Numbering = if written_by is some(bill) { :after_only(bill) } else { :original }

  cited: read Section? = if reference.level is :section {
    enactment.section(reference.labels[0])
  } else {
    home
  }

  meant = look_up(cited, mention, numbering)
  (problem, now_at) = try fault(cited, reference.labels, meant, look_up(cited, mention, :current))
  BrokenReference {
    cite: "{home.citation(mention.id)}",
    reference: "{reference}",
    problem,
    now_at,
    written_by,
    already_broken: was_supplied and written_by is none and meant is not :found(_),
  }
}

// Also returns a renumbered provision's new citation.
fn fault(cited: read Section?, labels: [Text], meant: Lookup, now: Lookup) -> (Fault, Text?)? {
  if meant is :found(id) and cited is some(section) {
    if now == meant { return none }
    if not section.provisions[id].is_in_force() {
      return (if now is :missing { :repealed } else { :replaced }, none)
    }

    // If it still has those labels, then a nearer provision has them too.
    cite = section.citation(id)
    if cite.labels.last_items(labels.size) == labels { return (:ambiguous, none) }
    return (:renumbered, "{cite}")
  }

  match now {
    :found(_) => none
    :missing => (:missing, none)
    :ambiguous => (:ambiguous, none)
  }
}

fn look_up(cited: read Section?, mention: Mention, numbering: Numbering) -> Lookup {
  section = cited else return :missing
  labels = mention.reference.labels
  from = match mention.reference.level {
    :section => top
    :subsection => section.lineage(mention.id).last() else panic("a mention is in a section")

    // Sections differ in which level has their paragraphs, so the nearest one with the label
    // counts.
    :paragraph | :subparagraph | :clause | :subclause => section.lineage(mention.id)
        .first_where(id => not section.subsections_named(id, labels[0], numbering).is_empty())
      else return :missing
  }

  section.find(from, labels, numbering)
}
