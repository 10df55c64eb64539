// Carries out one instruction. All of its edits are planned before any is made, so one that's
// refused leaves no trace.
part proofs/amend

import ./bill { Add, Insert, Instruction, Renumber, Repeal, Rewrite, Strike, Target }
import ./citation { Citation }
import ./effects
import ./locate { Alone, Place, Refusal }
import ./markup { Extent, Source }
import ./section { Edit, Field, Id, Outline, Renumbering, Section, spell_out, top }
import ./sentences
import ./span { Span }

pub fn carry_out(edit section: Section, instruction: Instruction, by: Source, alone: Alone?) {
  claim if fails { identical(section, old section) }
  claim section.hides_nothing_of(old section)
  claim succeeds == effects.can_apply(old section, instruction, alone)
  claim if succeeds {
    effects.is_carried_out(section, old section, instruction, by, alone)
  }

  spec was = section
  edits = plan(section, instruction, alone)
  apply_all(edit section, edits, by)
  proof planned_edits_do_it(section, was, instruction, edits, by, alone)
}

fn apply_all(edit section: Section, edits: [Edit], by: Source) {
  claim section.hides_nothing_of(old section)
  claim if edits.all(each => each.id < (old section).provisions.size) {
    are_applied(section, old section, edits, by)
  }

  claim if edits is [only] and only.action is :add_subsection(position, _) {
    effects.lists_next(section, old section, only.id, position)
  }

  for at, change in edits {
    invariant section.hides_nothing_of(old section)
    invariant if edits.all(each => each.id < (old section).provisions.size) {
      are_applied(section, old section, edits[..at], by)
    }

    section.apply(change, by)
  }
}

fn plan(section: Section, instruction: Instruction, alone: Alone?) -> List<Edit> {
  claim succeeds == effects.can_apply(section, instruction, alone)
  claim if succeeds { is_plan(result, section, instruction, alone) }

  match instruction {
    :strike(strike) => plan_strike(section, strike, alone)
    :insert(insert) => plan_insert(section, insert, alone)
    :repeal(repeal) => plan_repeal(section, repeal, alone)
    :rewrite(rewrite) => plan_rewrite(section, rewrite, alone)
    :renumber(renumber) => plan_renumber(section, renumber, alone)
    :add(add) => [plan_add(section, add, alone)]
    :add_section(add) => [
      addition(section, top, section.provisions[top].subsections.size, add.section),
    ]
  }
}

fn plan_strike(section: Section, strike: Strike, alone: Alone?) -> List<Edit> {
  claim succeeds == effects.can_apply(section, :strike(strike), alone)
  claim if succeeds { is_plan(result, section, :strike(strike), alone) }

  if strike.target.through is some(through) {
    return strikes_through(span.find(section, strike.target, through, alone), strike.insert)
  }

  var places = locate.places(section, strike.target, alone)
  if places.any(place => place.extent.from == place.extent.to) {
    fail Refusal { problem: :missing, message: "there's no text to strike" }
  }

  if strike.target.sentence is not none and strike.target.words is none and strike.insert == "" {
    edit place = places[0]
    place.extent = with_gap(section.provisions[place.id].markup(place.field).text(), place.extent)
  }

  replacements(places, strike.insert)
}

fn strikes_through(found: Span, insertion: Str) -> List<Edit> {
  claim cut_out(result, found, insertion)

  repeals(found.repealed) + replacements([found.head], insertion)
}

// A sentence that's struck takes the space on one side with it. That's the space after it, unless
// it ends a line or the text.
fn with_gap(text: Str, sentence: Extent) -> Extent {
  claim if sentences.split(text) returns all and all.any(each => each.extent == sentence) {
    effects.adds_only_a_gap(text.bytes, result, sentence)
  }

  extents = sentences.split(text).map(each => each.extent)
  from = extents.last_where(extent => extent.to <= sentence.from)?.to else sentence.from
  to = extents.first_where(extent => extent.from >= sentence.to)?.from else sentence.to
  if to == sentence.to or (from < sentence.from and text[sentence.to..to].has('\n')) {
    Extent { from, to: sentence.to }
  } else {
    Extent { from: sentence.from, to }
  }
}

fn plan_insert(section: Section, insert: Insert, alone: Alone?) -> List<Edit> {
  points = locate.places(section, insert.target, alone).map(place => {
    at = if insert.side is :before { place.extent.from } else { place.extent.to }
    Place { ..place, extent: Extent { from: at, to: at } }
  })

  replacements(points, insert.text)
}

// The last place comes first, so that no edit shifts the offsets of one that's still to be made.
fn replacements(places: [Place], insertion: Str) -> List<Edit> {
  claim are_replacements(result, places, insertion)

  places.reversed()
    .map(place => Edit { id: place.id, action: :replace(place.field, place.extent, insertion) })
}

fn plan_repeal(section: Section, repeal: Repeal, alone: Alone?) -> List<Edit> {
  claim succeeds == effects.can_apply(section, :repeal(repeal), alone)
  claim if succeeds { is_plan(result, section, :repeal(repeal), alone) }

  id = locate.provision(section, repeal.target, alone)
  repeals([id] + section.descendants_in_force(id))
}

fn repeals(ids: [Id]) -> List<Edit> {
  claim are_repeals(result, ids)

  ids.map(id => Edit { id, action: :repeal })
}

fn plan_rewrite(section: Section, rewrite: Rewrite, alone: Alone?) -> List<Edit> {
  claim succeeds == effects.can_apply(section, :rewrite(rewrite), alone)
  claim if succeeds { is_plan(result, section, :rewrite(rewrite), alone) }

  id = locate.provision(section, rewrite.target, alone)
  var edits = repeals(section.descendants_in_force(id))
  if rewrite.heading is some(heading) {
    edits.push(Edit { id, action: :rewrite(:heading, heading) })
  }

  edits.push(Edit { id, action: :rewrite(:text, rewrite.text) })
  for at, outline in rewrite.subsections {
    invariant empties(edits, section, id)
    invariant rewrites(edits, section, id, Rewrite {
      ..rewrite,
      subsections: rewrite.subsections[..at],
    })

    position = section.provisions[id].subsections.size + at
    edits.push(Edit { id, action: :add_subsection(position, outline) })
  }

  edits
}

fn plan_renumber(section: Section, renumber: Renumber, alone: Alone?) -> List<Edit> {
  claim succeeds == effects.can_renumber(section, renumber, alone)
  claim if succeeds { relabels(result, section, renumber, alone) }
  claim if succeeds { gives_free_labels(result, section) }

  var new_labels = Map<Id, Text>()
  for at, each in renumber.labels {
    invariant new_labels.size == at and every done, entry in new_labels.entry_list() {
      effects.renumbered(section, renumber, renumber.labels[done].from, alone) == entry.key
        and entry.value == renumber.labels[done].to
    }

    cite = Citation { labels: (copy renumber.target.cite.labels) + [each.from] }
    id = locate.provision(section, Target { ..renumber.target, cite }, alone)
    if new_labels.has(id) {
      fail Refusal { problem: :ambiguous, message: "{cite} is given two new labels" }
    }

    new_labels[id] = each.to
  }

  // A `from` that names nothing with its bill alone may have been found in another bill's
  // provision.
  parent = locate.provision(section, renumber.target, alone)
  if new_labels.any((id, _) => section.provisions[id].parent != parent) {
    fail Refusal {
      problem: :missing,
      message: "this bill's {renumber.target.cite} has no such subsection",
    }
  }

  // Subsections that already shared a label are no obstacle, so only the new labels are tested.
  var taken = Set<Text>()
  siblings = section.provisions[parent].subsections
  for at, id in siblings {
    invariant every label: Text {
      taken.has(label) == any each in siblings[..at] {
        not new_labels.has(each) and section.provisions[each].goes_by(label, :current)
      }
    }

    sibling = section.provisions[id]
    if sibling.is_in_force() and not new_labels.has(id) { taken.add(sibling.label()) }
  }

  spec kept = taken
  for at, each in renumber.labels {
    invariant every label: Text {
      taken.has(label) == (kept.has(label) or renumber.labels[..at].any(done => done.to == label))
    }

    invariant every j in 0..at {
      not kept.has(renumber.labels[j].to)
        and every i in 0..j { renumber.labels[i].to != renumber.labels[j].to }
    }

    if not taken.add(each.to) { fail label_taken(each.to) }
  }

  new_labels.map((id, label) => Edit { id, action: :renumber(label) })
}

fn plan_add(section: Section, add: Add, alone: Alone?) -> Edit {
  claim succeeds == effects.can_apply(section, :add(add), alone)
  claim if succeeds { is_plan([result], section, :add(add), alone) }

  id = locate.provision(section, add.target, alone)
  if add.position is :at_end {
    return addition(section, id, section.provisions[id].subsections.size, add.subsection)
  }

  parent = section.provisions[id].parent
  at = section.provisions[parent].subsections.find(id) else panic("a provision is in its parent")
  addition(section, parent, if add.position is :after { at + 1 } else { at }, add.subsection)
}

fn addition(section: Section, parent: Id, position: Size, outline: Outline) -> Edit {
  claim succeeds == effects.is_free(section, parent, outline.label)

  if not section.subsections_named(parent, outline.label, :current).is_empty() {
    fail label_taken(outline.label)
  }

  Edit { id: parent, action: :add_subsection(position, outline) }
}

fn label_taken(label: Str) -> Refusal {
  Refusal { problem: :label_taken, message: "the label {label} is already in use there" }
}
