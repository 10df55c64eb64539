// Why the edits that are planned for an instruction have its effect.
part of amend

// The edits that each kind of instruction needs.
spec fn is_plan(edits: [Edit], section: Section, instruction: Instruction, alone: Alone?) -> Bool {
  edits.all(each => each.id < section.provisions.size) and match instruction {
    :strike(strike) if strike.target.through is not none => effects.spanned(
      section, strike.target, alone,
    ) is some(found)
      and not found.repealed.has(found.head.id)
      and cut_out(edits, found, strike.insert)
    :strike(strike) => effects.named(section, strike.target, alone) is some(places)
      and if effects.takes_gap(strike) {
        places is [sentence] and strikes_with_gap(edits, section, sentence)
      } else {
        rewords(edits, section, places, strike.insert)
      }
    :insert(insert) => effects.named(section, insert.target, alone) is some(places)
      and rewords(edits, section, effects.beside(places, insert.side), insert.text)
    :repeal(repeal) => effects.cited(section, repeal.target, alone) is some(id)
      and empties(edits, section, id)
      and edits.has(Edit { id, action: :repeal })
      and edits.all(each => each.action is :repeal)
    :rewrite(rewrite) => effects.cited(section, rewrite.target, alone) is some(id)
      and empties(edits, section, id)
      and rewrites(edits, section, id, rewrite)
    :renumber(renumber) =>
      relabels(edits, section, renumber, alone) and gives_free_labels(edits, section)
    :add(add) =>
      effects.opening(section, add, alone) is some(at) and adds(edits, section, at, add.subsection)
    :add_section(add) => adds(edits, section, effects.end_of(section, top), add.section)
  }
}

proof fn planned_edits_do_it(
  now: Section,
  was: Section,
  instruction: Instruction,
  edits: [Edit],
  by: Source,
  alone: Alone?,
) {
  require is_plan(edits, was, instruction, alone)
  require are_applied(now, was, edits, by)
  require if edits is [only] and only.action is :add_subsection(position, _) {
    effects.lists_next(now, was, only.id, position)
  }

  claim effects.is_carried_out(now, was, instruction, by, alone)

  match instruction {
    :strike(strike) => striking_strikes(now, was, edits, by, strike, alone)
    :insert(insert) => inserting_inserts(now, was, edits, by, insert, alone)
    :repeal(repeal) => if effects.cited(was, repeal.target, alone) is some(id) {
      repealing_repeals(now, was, edits, by, id)
    }
    :rewrite(rewrite) => if effects.cited(was, rewrite.target, alone) is some(id) {
      rewriting_rewrites(now, was, edits, by, id, rewrite)
    }
    :renumber(renumber) => relabeling_renumbers(now, was, edits, by, renumber, alone)
    :add(_) | :add_section(_) => {}
  }
}

proof fn striking_strikes(
  now: Section,
  was: Section,
  edits: [Edit],
  by: Source,
  strike: Strike,
  alone: Alone?,
) {
  require are_applied(now, was, edits, by) and is_plan(edits, was, :strike(strike), alone)
  claim effects.is_carried_out(now, was, :strike(strike), by, alone)

  if effects.spanned(was, strike.target, alone) is some(found) {
    cutting_strikes_through(now, was, edits, by, found, strike.insert)
  } else if effects.named(was, strike.target, alone) is some(places) {
    if effects.takes_gap(strike) {
      striking_takes_gap(now, was, edits, by, places[0])
    } else {
      replacing_rewords(now, was, edits, by, places, strike.insert)
    }
  }
}

proof fn inserting_inserts(
  now: Section,
  was: Section,
  edits: [Edit],
  by: Source,
  insert: Insert,
  alone: Alone?,
) {
  require are_applied(now, was, edits, by) and is_plan(edits, was, :insert(insert), alone)
  claim effects.is_carried_out(now, was, :insert(insert), by, alone)

  if effects.named(was, insert.target, alone) is some(places) {
    replacing_rewords(now, was, edits, by, effects.beside(places, insert.side), insert.text)
  }
}

proof fn striking_takes_gap(
  now: Section,
  was: Section,
  edits: [Edit],
  by: Source,
  sentence: Place,
) {
  require are_applied(now, was, edits, by) and strikes_with_gap(edits, was, sentence)
  claim effects.is_struck_with_gap(now, was, sentence)

  if edits[0].action is :replace(_, extent, _) {
    replacing_rewords(now, was, edits, by, [Place { ..sentence, extent }], "")
  }
}

// The edits repeal the span's subsections, and then replace its head.
spec fn cut_out(edits: [Edit], found: Span, insertion: Str) -> Bool {
  head = found.head
  edits.last() == Edit { id: head.id, action: :replace(head.field, head.extent, insertion) }
    and are_repeals(edits[..edits.size - 1], found.repealed)
}

proof fn cutting_strikes_through(
  now: Section,
  was: Section,
  edits: [Edit],
  by: Source,
  found: Span,
  insertion: Str,
) {
  require are_applied(now, was, edits, by) and cut_out(edits, found, insertion)
  require not found.repealed.has(found.head.id)
  claim effects.is_struck_through(now, was, found, insertion.bytes, by)
}

proof fn emptying_empties(now: Section, was: Section, edits: [Edit], by: Source, id: Id) {
  require are_applied(now, was, edits, by) and empties(edits, was, id)
  claim effects.is_emptied(now, was, id, by)
}

proof fn repealing_repeals(now: Section, was: Section, edits: [Edit], by: Source, id: Id) {
  require are_applied(now, was, edits, by) and empties(edits, was, id) and id < was.provisions.size
  require edits.has(Edit { id, action: :repeal }) and edits.all(each => each.action is :repeal)
  claim effects.is_repealed(now, was, id, by)

  emptying_empties(now, was, edits, by, id)
}

proof fn rewriting_rewrites(
  now: Section,
  was: Section,
  edits: [Edit],
  by: Source,
  id: Id,
  rewrite: Rewrite,
) {
  require are_applied(now, was, edits, by) and empties(edits, was, id)
  require rewrites(edits, was, id, rewrite)
  claim effects.is_rewritten(now, was, id, rewrite, by)

  emptying_empties(now, was, edits, by, id)
}

proof fn relabeling_renumbers(
  now: Section,
  was: Section,
  edits: [Edit],
  by: Source,
  renumber: Renumber,
  alone: Alone?,
) {
  require are_applied(now, was, edits, by)
  require relabels(edits, was, renumber, alone) and gives_free_labels(edits, was)
  claim effects.is_renumbered(now, was, renumber, alone, by)
  claim effects.keeps_labels_apart(now, was)
}

spec fn strikes_with_gap(edits: [Edit], section: Section, sentence: Place) -> Bool {
  edits is [only]
    and only.id == sentence.id
    and only.action is :replace(field, extent, insertion)
    and field == sentence.field
    and insertion == ""
    and section.provisions.get(sentence.id) is some(provision)
    and effects.adds_only_a_gap(provision.reads(field), extent, sentence.extent)
}

spec fn adds(edits: [Edit], section: Section, at: effects.Opening, outline: Outline) -> Bool {
  edits is [only]
    and only.id == at.parent
    and at.parent < section.provisions.size
    and only.action is :add_subsection(position, given)
    and position == at.position
    and given == outline
}

// What some edits make of the heading or text of the provision `id`.
spec fn edited(text: [u8], edits: [Edit], id: Id, field: Field) -> [u8] {
  last = edits.last() else return text
  before = edited(text, edits[..edits.size - 1], id, field)
  if last.id != id { return before }
  match last.action {
    :replace(changed, extent, insertion) if changed == field => effects.between(
      before,
      0,
      extent.from,
    )
      + insertion.bytes
      + effects.between(before, extent.to, before.size)
    :rewrite(changed, given) if changed == field => given.bytes
    :repeal => []
    else => before
  }
}

spec fn are_applied(now: Section, was: Section, edits: [Edit], by: Source) -> Bool {
  was.provisions.size <= now.provisions.size
    and spell_out(now.provisions[was.provisions.size..], edits.flat_map(each => added(each)))
    and every id, before in was.provisions {
      after = now.provisions[id]
      (after == before or edits.any(each => each.id == id))
        and ((after.heading == before.heading and after.text == before.text)
          or edits.any(
            each => each.id == id and each.action is :replace(_, _, _) | :rewrite(_, _) | :repeal
          ))
        and after.parent == before.parent
        and after.first_label == before.first_label
        and after.added_by == before.added_by
        and (after.subsections == before.subsections
          or edits.any(each => each.id == id and each.action is :add_subsection(_, _)))
        and after.renumberings == before.renumberings + renumberings(edits, id, by)
        and after.repealed_by
          == (if edits.has(Edit { id, action: :repeal }) { some(by) } else { before.repealed_by })
        and every field: Field {
          after.reads(field) == edited(before.reads(field), edits, id, field)
        }
    }
}

spec fn added(change: Edit) -> [Outline] {
  if change.action is :add_subsection(_, outline) { outline.flattened() } else { [] }
}

spec fn renumberings(edits: [Edit], id: Id, by: Source) -> [Renumbering] {
  edits.flat_map(each => if each.id == id and each.action is :renumber(label) {
    [Renumbering { label, by }]
  } else {
    []
  })
}

spec fn are_replacements(edits: [Edit], places: [Place], insertion: Str) -> Bool {
  edits.size == places.size and every at, each in edits {
    place = places[places.size - 1 - at]
    each == Edit { id: place.id, action: :replace(place.field, place.extent, insertion) }
  }
}

spec fn rewords(edits: [Edit], section: Section, places: [Place], insertion: Str) -> Bool {
  are_replacements(edits, places, insertion)
    and locate.are_apart(places)
    and every place in places {
      section.provisions.get(place.id) is some(provision)
        and place.extent.to <= provision.reads(place.field).size
    }
}

proof fn replacing_splices(
  text: [u8],
  from: Int,
  edits: [Edit],
  places: [Place],
  insertion: Str,
  id: Id,
  field: Field,
) {
  require are_replacements(edits, places, insertion) and locate.are_apart(places)
  require 0 <= from <= text.size
  require every place in places {
    if place.id == id and place.field == field {
      from <= place.extent.from and place.extent.to <= text.size
    }
  }

  decreases places.size
  claim edited(text, edits, id, field)
    == text[..from]
      + effects.spliced(text, from, effects.within(places, id, field), insertion.bytes)

  if places.first() is some(first) {
    next = if first.id == id and first.field == field { first.extent.to } else { from }
    replacing_splices(text, next, edits[..edits.size - 1], places[1..], insertion, id, field)
  }
}

proof fn replacing_rewords(
  now: Section,
  was: Section,
  edits: [Edit],
  by: Source,
  places: [Place],
  insertion: Str,
) {
  require are_applied(now, was, edits, by) and rewords(edits, was, places, insertion)
  claim effects.is_reworded(now, was, places, insertion.bytes)

  prove every id, before in was.provisions {
    every field: Field {
      edited(before.reads(field), edits, id, field) == effects.spliced(
        before.reads(field),
        0,
        effects.within(places, id, field),
        insertion.bytes,
      )
    }
  } by {
    replacing_splices(before.reads(field), 0, edits, places, insertion, id, field)
  }
}

// The edits repeal all that's in force inside `outer`, and touch nothing else but `outer` itself.
spec fn empties(edits: [Edit], section: Section, outer: Id) -> Bool {
  (every each in edits {
    each.id == outer
      or (each.action is :repeal
        and section.is_inside(each.id, outer)
        and section.provisions[each.id].repealed_by is none)
  })
    and every id, provision in section.provisions {
      if section.is_inside(id, outer) and provision.repealed_by is none {
        edits.has(Edit { id, action: :repeal })
      }
    }
}

spec fn are_repeals(edits: [Edit], ids: [Id]) -> Bool {
  edits.size == ids.size and every at, id in ids { edits[at] == Edit { id, action: :repeal } }
}

proof fn repealing_strikes(text: [u8], edits: [Edit], id: Id, field: Field) {
  about edited(text, edits, id, field)
  claim if edits.all(each => each.id != id or each.action is :repeal) {
    edited(text, edits, id, field) == if edits.any(each => each.id == id) { [] } else { text }
  }
}

spec fn rewrites(edits: [Edit], section: Section, id: Id, rewrite: Rewrite) -> Bool {
  before = section.provisions.get(id) else return false
  edits.all(each => each.id != id or each.action is :rewrite(_, _) | :add_subsection(_, _))
    and edited(before.reads(:heading), edits, id, :heading)
      == (if rewrite.heading is some(given) { given.bytes } else { before.reads(:heading) })
    and edited(before.reads(:text), edits, id, :text) == rewrite.text.bytes
    and edits.flat_map(each => added(each))
      == rewrite.subsections.flat_map(each => each.flattened())
}

spec fn relabels(edits: [Edit], section: Section, renumber: Renumber, alone: Alone?) -> Bool {
  parent = effects.cited(section, renumber.target, alone) else return false
  edits.size == renumber.labels.size and every at, each in edits {
    effects.renumbered(section, renumber, renumber.labels[at].from, alone) == each.id
      and section.provisions[each.id].parent == parent
      and each.action == :renumber(renumber.labels[at].to)
      and every earlier in edits[..at] { earlier.id != each.id }
  }
}

spec fn gives_free_labels(edits: [Edit], section: Section) -> Bool {
  every at, each in edits {
    each.action is :renumber(label)
      and section.provisions.get(each.id) is some(provision)
      and (every earlier in edits[..at] { earlier.action != each.action })
      and every id in section.provisions[provision.parent].subsections {
        edits.any(other => other.id == id) or not section.provisions[id].goes_by(label, :current)
      }
  }
}

proof fn not_renumbering(edits: [Edit], id: Id, by: Source) {
  about renumberings(edits, id, by)
  claim if edits.all(each => each.id != id or each.action is not :renumber(_)) {
    renumberings(edits, id, by) == []
  }
}

proof fn renumbering_once(edits: [Edit], id: Id, by: Source) {
  about renumberings(edits, id, by)
  claim if every j in 0..edits.size {
    every i in 0..j { edits[i].id != edits[j].id }
  } {
    (edits.any(each => each.id == id) or renumberings(edits, id, by) == [])
      and every each in edits {
        if each.id == id and each.action is :renumber(label) {
          renumberings(edits, id, by) == [Renumbering { label, by }]
        }
      }
  }
}
