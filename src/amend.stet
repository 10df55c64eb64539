// Carries out one instruction. All of its edits are planned before any is made, so one that's
// refused leaves no trace.
import ./bill { Add, Insert, Instruction, Renumber, Repeal, Rewrite, Strike, Target }
import ./citation { Citation }
import ./effects
import ./locate { Alone, Place, Refusal }
import ./markup { Source, Span }
import ./section { Edit, Field, Id, Outline, Renumbering, Section, spell_out, top }
import ./sentences

pub fn carry_out(edit section: Section, instruction: Instruction, by: Source, alone: Alone?) {
  claim if fails { identical(section, old section) }
  claim section.hides_nothing_of(old section)

  claim if instruction is :insert(insert) {
    if locate.places(old section, insert.target, alone) returns places {
      succeeds
        and effects.is_reworded(
          section,
          old section,
          effects.beside(places, insert.side),
          insert.text.bytes,
        )
    } else {
      fails
    }
  }

  claim if instruction is :strike(strike) {
    if locate.places(old section, strike.target, alone) returns places {
      succeeds == places.all(place => place.span.from < place.span.to)
        and if succeeds and not effects.takes_gap(strike) {
          effects.is_reworded(section, old section, places, strike.insert.bytes)
        }
    } else {
      fails
    }
  }

  claim if succeeds and instruction is :strike(strike) and effects.takes_gap(strike) {
    if locate.places(old section, strike.target, alone) returns places {
      places is [place] and any span: Span {
        effects.adds_only_a_gap(
          (old section).provisions[place.id].reads(place.field),
          span,
          place.span,
        ) and effects.is_reworded(section, old section, [Place { ..place, span }], [])
      }
    }
  }

  claim if instruction is :repeal(repeal) {
    match locate.in_force(old section, repeal.target.cite.labels, repeal.target.numbering, alone) {
      some(id) => succeeds and effects.is_repealed(section, old section, id, by)
      none => fails
    }
  }

  claim if instruction is :rewrite(rewrite) {
    match locate.in_force(
      old section,
      rewrite.target.cite.labels,
      rewrite.target.numbering,
      alone,
    ) {
      some(id) => succeeds and effects.is_rewritten(section, old section, id, rewrite, by)
      none => fails
    }
  }

  claim if instruction is :add(add) {
    match effects.opening(old section, add, alone) {
      some(opening) if effects.is_free(old section, opening.parent, add.subsection.label) =>
        succeeds and effects.is_added(section, old section, opening, add.subsection)
      else => fails
    }
  }

  claim if instruction is :add_section(add) {
    succeeds == effects.is_free(old section, top, add.section.label)
      and if succeeds {
        effects.is_added(section, old section, effects.end_of(old section, top), add.section)
      }
  }

  claim if instruction is :renumber(renumber) {
    succeeds == effects.can_renumber(old section, renumber, alone)
      and if succeeds {
        effects.is_renumbered(section, old section, renumber, alone, by)
      }
  }

  claim if succeeds and instruction is :renumber(_) {
    effects.keeps_labels_apart(section, old section)
  }

  spec was = section
  edits = plan(section, instruction, alone)
  apply_all(edit section, edits, by)
  proof if instruction is :insert(insert)
      and locate.places(was, insert.target, alone) returns places {
    replacing_rewords(section, was, edits, by, effects.beside(places, insert.side), insert.text)
  }

  proof if instruction is :strike(strike)
      and not effects.takes_gap(strike)
      and locate.places(was, strike.target, alone) returns places {
    replacing_rewords(section, was, edits, by, places, strike.insert)
  }

  proof if instruction is :strike(strike)
      and effects.takes_gap(strike)
      and edits is [only]
      and only.action is :replace(field, span, _) {
    replacing_rewords(section, was, edits, by, [Place { id: only.id, field, span }], "")
  }
}

// What some edits make of the heading or text of the provision `id`.
spec fn edited(text: [u8], edits: [Edit], id: Id, field: Field) -> [u8] {
  last = edits.last() else return text
  before = edited(text, edits[..edits.size - 1], id, field)
  if last.id != id { return before }
  match last.action {
    :replace(changed, span, insertion) if changed == field => effects.between(before, 0, span.from)
      + insertion.bytes
      + effects.between(before, span.to, before.size)
    :repeal => []
    else => before
  }
}

fn apply_all(edit section: Section, edits: [Edit], by: Source) {
  claim section.hides_nothing_of(old section)
  claim if edits.all(each => each.id < (old section).provisions.size) {
    are_applied(section, old section, edits, by)
  }

  claim if edits is [only] and only.action is :add_subsection(position, _) {
    effects.lists_next(section, old section, only.id, position)
  }

  for at, change in edits {
    invariant section.hides_nothing_of(old section)
    invariant if edits.all(each => each.id < (old section).provisions.size) {
      are_applied(section, old section, edits[..at], by)
    }

    section.apply(change, by)
  }
}

spec fn are_applied(now: Section, was: Section, edits: [Edit], by: Source) -> Bool {
  was.provisions.size <= now.provisions.size
    and spell_out(now.provisions[was.provisions.size..], edits.flat_map(each => added(each)))
    and every id, before in was.provisions {
      after = now.provisions[id]
      (after == before or edits.any(each => each.id == id))
        and ((after.heading == before.heading and after.text == before.text)
          or edits.any(each => each.id == id and each.action is :replace(_, _, _) | :repeal))
        and after.parent == before.parent
        and after.first_label == before.first_label
        and after.added_by == before.added_by
        and (after.subsections == before.subsections
          or edits.any(each => each.id == id and each.action is :add_subsection(_, _)))
        and after.renumberings == before.renumberings + renumberings(edits, id, by)
        and after.repealed_by
          == (if edits.has(Edit { id, action: :repeal }) { some(by) } else { before.repealed_by })
        and every field: Field {
          after.reads(field) == edited(before.reads(field), edits, id, field)
        }
    }
}

spec fn added(change: Edit) -> [Outline] {
  if change.action is :add_subsection(_, outline) { outline.flattened() } else { [] }
}

spec fn renumberings(edits: [Edit], id: Id, by: Source) -> [Renumbering] {
  edits.flat_map(each => if each.id == id and each.action is :renumber(label) {
    [Renumbering { label, by }]
  } else {
    []
  })
}

fn plan(section: Section, instruction: Instruction, alone: Alone?) -> List<Edit> {
  match instruction {
    :strike(strike) => plan_strike(section, strike, alone)
    :insert(insert) => plan_insert(section, insert, alone)
    :repeal(repeal) => plan_repeal(section, repeal, alone)
    :rewrite(rewrite) => plan_rewrite(section, rewrite, alone)
    :renumber(renumber) => plan_renumber(section, renumber, alone)
    :add(add) => [plan_add(section, add, alone)]
    :add_section(add) => [
      addition(section, top, section.provisions[top].subsections.size, add.section),
    ]
  }
}

fn plan_strike(section: Section, strike: Strike, alone: Alone?) -> List<Edit> {
  claim if locate.places(section, strike.target, alone) returns places {
    succeeds == places.all(place => place.span.from < place.span.to)
      and if succeeds and not effects.takes_gap(strike) {
        are_replacements(result, places, strike.insert)
      }
  } else {
    fails
  }

  claim if succeeds
      and effects.takes_gap(strike)
      and locate.places(section, strike.target, alone) returns places {
    places is [place]
      and result is [only]
      and only.id == place.id
      and only.action is :replace(field, span, insertion)
      and field == place.field
      and insertion == ""
      and effects.adds_only_a_gap(section.provisions[place.id].reads(field), span, place.span)
  }

  var places = locate.places(section, strike.target, alone)
  if places.any(place => place.span.from == place.span.to) {
    fail Refusal { problem: :missing, message: "there's no text to strike" }
  }

  if strike.target.sentence is not none and strike.target.words is none and strike.insert == "" {
    edit place = places[0]
    place.span = with_gap(section.provisions[place.id].markup(place.field).text(), place.span)
  }

  replacements(places, strike.insert)
}

// A sentence that's struck takes the space on one side with it. That's the space after it, unless
// it ends a line or the text.
fn with_gap(text: Str, sentence: Span) -> Span {
  claim if sentences.split(text) returns all and all.any(each => each.span == sentence) {
    effects.adds_only_a_gap(text.bytes, result, sentence)
  }

  spans = sentences.split(text).map(each => each.span)
  from = spans.last_where(span => span.to <= sentence.from)?.to else sentence.from
  to = spans.first_where(span => span.from >= sentence.to)?.from else sentence.to
  if to == sentence.to or (from < sentence.from and text[sentence.to..to].has('\n')) {
    Span { from, to: sentence.to }
  } else {
    Span { from: sentence.from, to }
  }
}

fn plan_insert(section: Section, insert: Insert, alone: Alone?) -> List<Edit> {
  points = locate.places(section, insert.target, alone).map(place => {
    at = if insert.side is :before { place.span.from } else { place.span.to }
    Place { ..place, span: Span { from: at, to: at } }
  })

  replacements(points, insert.text)
}

// The last place comes first, so that no edit shifts the offsets of one that's still to be made.
fn replacements(places: [Place], insertion: Str) -> List<Edit> {
  claim are_replacements(result, places, insertion)

  places.reversed()
    .map(place => Edit { id: place.id, action: :replace(place.field, place.span, insertion) })
}

spec fn are_replacements(edits: [Edit], places: [Place], insertion: Str) -> Bool {
  edits.size == places.size and every at, each in edits {
    place = places[places.size - 1 - at]
    each == Edit { id: place.id, action: :replace(place.field, place.span, insertion) }
  }
}

proof fn replacing_splices(
  text: [u8],
  from: Int,
  edits: [Edit],
  places: [Place],
  insertion: Str,
  id: Id,
  field: Field,
) {
  require are_replacements(edits, places, insertion) and locate.are_apart(places)
  require 0 <= from <= text.size
  require every place in places {
    if place.id == id and place.field == field {
      from <= place.span.from and place.span.to <= text.size
    }
  }

  decreases places.size
  claim edited(text, edits, id, field)
    == text[..from]
      + effects.spliced(text, from, effects.within(places, id, field), insertion.bytes)

  if places.first() is some(first) {
    next = if first.id == id and first.field == field { first.span.to } else { from }
    replacing_splices(text, next, edits[..edits.size - 1], places[1..], insertion, id, field)
  }
}

proof fn replacing_rewords(
  now: Section,
  was: Section,
  edits: [Edit],
  by: Source,
  places: [Place],
  insertion: Str,
) {
  require are_applied(now, was, edits, by) and are_replacements(edits, places, insertion)
  require locate.are_apart(places)
  require every place in places {
    place.id < was.provisions.size
      and place.span.to <= was.provisions[place.id].reads(place.field).size
  }

  claim effects.is_reworded(now, was, places, insertion.bytes)

  prove every id, before in was.provisions {
    every field: Field {
      edited(before.reads(field), edits, id, field) == effects.spliced(
        before.reads(field),
        0,
        effects.within(places, id, field),
        insertion.bytes,
      )
    }
  } by {
    replacing_splices(before.reads(field), 0, edits, places, insertion, id, field)
  }
}

fn plan_repeal(section: Section, repeal: Repeal, alone: Alone?) -> List<Edit> {
  claim match locate.in_force(section, repeal.target.cite.labels, repeal.target.numbering, alone) {
    some(id) => succeeds
      and empties(result, section, id)
      and result.has(Edit { id, action: :repeal })
      and result.all(each => each.action is :repeal)
    none => fails
  }

  id = locate.provision(section, repeal.target, alone)
  repeals([id] + section.descendants_in_force(id))
}

// The edits repeal all that's in force inside `outer`, and touch nothing else but `outer` itself.
spec fn empties(edits: [Edit], section: Section, outer: Id) -> Bool {
  (every each in edits {
    each.id == outer
      or (each.action is :repeal
        and section.is_inside(each.id, outer)
        and section.provisions[each.id].repealed_by is none)
  })
    and every id, provision in section.provisions {
      if section.is_inside(id, outer) and provision.repealed_by is none {
        edits.has(Edit { id, action: :repeal })
      }
    }
}

fn repeals(ids: [Id]) -> List<Edit> {
  claim are_repeals(result, ids)

  ids.map(id => Edit { id, action: :repeal })
}

spec fn are_repeals(edits: [Edit], ids: [Id]) -> Bool {
  edits.size == ids.size and every at, id in ids { edits[at] == Edit { id, action: :repeal } }
}

proof fn repealing_strikes(text: [u8], edits: [Edit], id: Id, field: Field) {
  about edited(text, edits, id, field)
  claim if edits.all(each => each.id != id or each.action is :repeal) {
    edited(text, edits, id, field) == if edits.any(each => each.id == id) { [] } else { text }
  }
}

fn plan_rewrite(section: Section, rewrite: Rewrite, alone: Alone?) -> List<Edit> {
  claim match locate.in_force(
    section, rewrite.target.cite.labels, rewrite.target.numbering, alone,
  ) {
    some(id) => succeeds and empties(result, section, id) and rewrites(result, section, id, rewrite)
    none => fails
  }

  id = locate.provision(section, rewrite.target, alone)
  var edits = repeals(section.descendants_in_force(id))
  if rewrite.heading is some(heading) { edits.push(rewording(section, id, :heading, heading)) }
  edits.push(rewording(section, id, :text, rewrite.text))
  for at, outline in rewrite.subsections {
    invariant empties(edits, section, id)
    invariant rewrites(edits, section, id, Rewrite {
      ..rewrite,
      subsections: rewrite.subsections[..at],
    })

    position = section.provisions[id].subsections.size + at
    edits.push(Edit { id, action: :add_subsection(position, outline) })
  }

  edits
}

spec fn rewrites(edits: [Edit], section: Section, id: Id, rewrite: Rewrite) -> Bool {
  before = section.provisions.get(id) else return false
  edits.all(each => each.id != id or each.action is :replace(_, _, _) | :add_subsection(_, _))
    and edited(before.reads(:heading), edits, id, :heading)
      == (if rewrite.heading is some(given) { given.bytes } else { before.reads(:heading) })
    and edited(before.reads(:text), edits, id, :text) == rewrite.text.bytes
    and edits.flat_map(each => added(each))
      == rewrite.subsections.flat_map(each => each.flattened())
}

fn rewording(section: Section, id: Id, field: Field, text: Str) -> Edit {
  whole = Span { from: 0, to: section.provisions[id].markup(field).text().size }
  Edit { id, action: :replace(field, whole, text) }
}

spec fn relabels(edits: [Edit], section: Section, renumber: Renumber, alone: Alone?) -> Bool {
  parent = locate.in_force(section, renumber.target.cite.labels, renumber.target.numbering, alone)
    else return false
  edits.size == renumber.labels.size and every at, each in edits {
    effects.renumbered(section, renumber, renumber.labels[at].from, alone) == each.id
      and section.provisions[each.id].parent == parent
      and each.action == :renumber(renumber.labels[at].to)
      and every earlier in edits[..at] { earlier.id != each.id }
  }
}

spec fn gives_free_labels(edits: [Edit], section: Section) -> Bool {
  every at, each in edits {
    each.action is :renumber(label)
      and section.provisions.get(each.id) is some(provision)
      and (every earlier in edits[..at] { earlier.action != each.action })
      and every id in section.provisions[provision.parent].subsections {
        edits.any(other => other.id == id) or not section.provisions[id].goes_by(label, :current)
      }
  }
}

proof fn renumbering_once(edits: [Edit], id: Id, by: Source) {
  about renumberings(edits, id, by)
  claim if every j in 0..edits.size {
    every i in 0..j { edits[i].id != edits[j].id }
  } {
    (edits.any(each => each.id == id) or renumberings(edits, id, by) == [])
      and every each in edits {
        if each.id == id and each.action is :renumber(label) {
          renumberings(edits, id, by) == [Renumbering { label, by }]
        }
      }
  }
}

fn plan_renumber(section: Section, renumber: Renumber, alone: Alone?) -> List<Edit> {
  claim succeeds == effects.can_renumber(section, renumber, alone)
  claim if succeeds { relabels(result, section, renumber, alone) }
  claim if succeeds { gives_free_labels(result, section) }

  var new_labels = Map<Id, Text>()
  for at, each in renumber.labels {
    invariant new_labels.size == at and every done, entry in new_labels.entry_list() {
      effects.renumbered(section, renumber, renumber.labels[done].from, alone) == entry.key
        and entry.value == renumber.labels[done].to
    }

    cite = Citation { labels: (copy renumber.target.cite.labels) + [each.from] }
    id = locate.provision(section, Target { ..renumber.target, cite }, alone)
    if new_labels.has(id) {
      fail Refusal { problem: :ambiguous, message: "{cite} is given two new labels" }
    }

    new_labels[id] = each.to
  }

  // A `from` that names nothing with its bill alone may have been found in another bill's
  // provision.
  parent = locate.provision(section, renumber.target, alone)
  if new_labels.any((id, _) => section.provisions[id].parent != parent) {
    fail Refusal {
      problem: :missing,
      message: "this bill's {renumber.target.cite} has no such subsection",
    }
  }

  // Subsections that already shared a label are no obstacle, so only the new labels are tested.
  var taken = Set<Text>()
  siblings = section.provisions[parent].subsections
  for at, id in siblings {
    invariant every label: Text {
      taken.has(label) == any each in siblings[..at] {
        not new_labels.has(each) and section.provisions[each].goes_by(label, :current)
      }
    }

    sibling = section.provisions[id]
    if sibling.is_in_force() and not new_labels.has(id) { taken.add(sibling.label()) }
  }

  spec kept = taken
  for at, each in renumber.labels {
    invariant every label: Text {
      taken.has(label) == (kept.has(label) or renumber.labels[..at].any(done => done.to == label))
    }

    invariant every j in 0..at {
      not kept.has(renumber.labels[j].to)
        and every i in 0..j { renumber.labels[i].to != renumber.labels[j].to }
    }

    if not taken.add(each.to) { fail label_taken(each.to) }
  }

  new_labels.map((id, label) => Edit { id, action: :renumber(label) })
}

fn plan_add(section: Section, add: Add, alone: Alone?) -> Edit {
  claim match effects.opening(section, add, alone) {
    some(opening) if effects.is_free(section, opening.parent, add.subsection.label) => succeeds
      and result.id == opening.parent
      and result.action is :add_subsection(position, outline)
      and position == opening.position
      and outline == add.subsection
    else => fails
  }

  id = locate.provision(section, add.target, alone)
  if add.position is :at_end {
    return addition(section, id, section.provisions[id].subsections.size, add.subsection)
  }

  parent = section.provisions[id].parent
  at = section.provisions[parent].subsections.find(id) else panic("a provision is in its parent")
  addition(section, parent, if add.position is :after { at + 1 } else { at }, add.subsection)
}

fn addition(section: Section, parent: Id, position: Size, outline: Outline) -> Edit {
  claim succeeds == effects.is_free(section, parent, outline.label)

  if not section.subsections_named(parent, outline.label, :current).is_empty() {
    fail label_taken(outline.label)
  }

  Edit { id: parent, action: :add_subsection(position, outline) }
}

fn label_taken(label: Str) -> Refusal {
  Refusal { problem: :label_taken, message: "the label {label} is already in use there" }
}
