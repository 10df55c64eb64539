// What each kind of instruction is meant to do to a section, for the claims in amend.stet. None of
// this runs, and it knows nothing of edits.
import ./bill { Add, Instruction, Passage, Renumber, Rewrite, Side, Strike, Target }
import ./locate { Alone, Place }
import ./markup { Extent, Source }
import ./section { Field, Id, Outline, Provision, Renumbering, Section, spell_out, top }
import ./span { Span }
import ./words

pub spec fn can_apply(was: Section, instruction: Instruction, alone: Alone?) -> Bool {
  match instruction {
    :strike(strike) if strike.target.through is not none =>
      spanned(was, strike.target, alone) is not none
    :strike(strike) => named(was, strike.target, alone) is some(places)
      and places.all(place => place.extent.from < place.extent.to)
    :insert(insert) => named(was, insert.target, alone) is not none
    :repeal(repeal) => cited(was, repeal.target, alone) is not none
    :rewrite(rewrite) => cited(was, rewrite.target, alone) is not none
    :renumber(renumber) => can_renumber(was, renumber, alone)
    :add(add) =>
      opening(was, add, alone) is some(at) and is_free(was, at.parent, add.subsection.label)
    :add_section(add) => is_free(was, top, add.section.label)
  }
}

pub spec fn is_carried_out(
  now: Section,
  was: Section,
  instruction: Instruction,
  by: Source,
  alone: Alone?,
) -> Bool {
  match instruction {
    :strike(strike) if strike.target.through is not none => spanned(was, strike.target, alone)
        is some(found)
      and is_struck_through(now, was, found, strike.insert.bytes, by)
    :strike(strike) => named(was, strike.target, alone) is some(places)
      and if takes_gap(strike) {
        places is [sentence] and is_struck_with_gap(now, was, sentence)
      } else {
        is_reworded(now, was, places, strike.insert.bytes)
      }
    :insert(insert) => named(was, insert.target, alone) is some(places)
      and is_reworded(now, was, beside(places, insert.side), insert.text.bytes)
    :repeal(repeal) =>
      cited(was, repeal.target, alone) is some(id) and is_repealed(now, was, id, by)
    :rewrite(rewrite) =>
      cited(was, rewrite.target, alone) is some(id) and is_rewritten(now, was, id, rewrite, by)
    :renumber(renumber) =>
      is_renumbered(now, was, renumber, alone, by) and keeps_labels_apart(now, was)
    :add(add) => opening(was, add, alone) is some(at) and is_added(now, was, at, add.subsection)
    :add_section(add) => is_added(now, was, end_of(was, top), add.section)
  }
}

// The provision in force that a target means.
pub spec fn cited(section: Section, target: Target, alone: Alone?) -> Id? {
  locate.in_force(section, target.cite.labels, target.numbering, alone)
}

// The places that a passage names. The claims on `locate.places` say which those are.
pub spec fn named(section: Section, passage: Passage, alone: Alone?) -> [Place]? {
  if locate.places(section, passage, alone) returns places { places } else { none }
}

// What a passage with `through` covers. The claims on `span.find` say what that is.
pub spec fn spanned(section: Section, passage: Passage, alone: Alone?) -> Span? {
  through = try passage.through
  if span.find(section, passage, through, alone) returns found { found } else { none }
}

// ## Striking and inserting

// The text from `from` on, with the insertion in place of each of the places that are in it.
pub spec fn spliced(text: [u8], from: Int, places: [Place], insertion: [u8]) -> [u8] {
  decreases places.size

  first = places.first() else return between(text, from, text.size)
  between(text, from, first.extent.from)
    + insertion
    + spliced(text, first.extent.to, places[1..], insertion)
}

pub spec fn between(text: [u8], from: Int, to: Int) -> [u8] {
  if 0 <= from <= to <= text.size { text[from..to] } else { [] }
}

// Each place now has the insertion, and all that's before, between and after them is as it was.
pub spec fn is_reworded(now: Section, was: Section, places: [Place], insertion: [u8]) -> Bool {
  opaque

  now.provisions.size == was.provisions.size and every id, before in was.provisions {
    after = now.provisions[id]
    after == Provision { ..before, heading: after.heading, text: after.text }
      and (after == before or places.any(place => place.id == id))
      and every field: Field {
        own = within(places, id, field)
        after.reads(field) == spliced(before.reads(field), 0, own, insertion)
      }
  }
}

pub spec fn within(places: [Place], id: Int, field: Field) -> [Place] {
  places.filter(place => place.id == id and place.field == field)
}

// The empty places just before or after these.
pub spec fn beside(places: [Place], side: Side) -> [Place] {
  places.map(place => {
    at = if side is :before { place.extent.from } else { place.extent.to }
    Place { ..place, extent: Extent { from: at, to: at } }
  })
}

pub spec fn takes_gap(strike: Strike) -> Bool {
  strike.target.sentence is not none and strike.target.words is none and strike.insert == ""
}

pub spec fn is_struck_with_gap(now: Section, was: Section, sentence: Place) -> Bool {
  was.provisions.get(sentence.id) is some(before) and any extent: Extent {
    adds_only_a_gap(before.reads(sentence.field), extent, sentence.extent)
      and is_reworded(now, was, [Place { ..sentence, extent }], [])
  }
}

// True if `wider` is the sentence, with at most some space on one side.
pub spec fn adds_only_a_gap(text: [u8], wider: Extent, sentence: Extent) -> Bool {
  wider.covers(sentence)
    and wider.to <= text.size
    and (wider.from == sentence.from or wider.to == sentence.to)
    and every at in wider.from..wider.to {
      sentence.from <= at < sentence.to or not words.is_printed(text, at)
    }
}

// The head has the insertion in its place, the later subsections are struck, and all else is
// identical.
pub spec fn is_struck_through(
  now: Section,
  was: Section,
  found: Span,
  insertion: [u8],
  by: Source,
) -> Bool {
  opaque

  now.provisions.size == was.provisions.size and every id, before in was.provisions {
    after = now.provisions[id]
    if id == found.head.id {
      after == Provision { ..before, heading: after.heading, text: after.text }
        and every field: Field {
          text = before.reads(field)
          after.reads(field)
            == if field == found.head.field {
              between(text, 0, found.head.extent.from)
                + insertion
                + between(text, found.head.extent.to, text.size)
            } else {
              text
            }
        }
    } else if found.repealed.has(id) {
      is_struck(after, before, by)
    } else {
      after == before
    }
  }
}

// ## Repealing and rewriting

spec fn is_struck(after: Provision, before: Provision, by: Source) -> Bool {
  after == Provision { ..before, heading: after.heading, text: after.text, repealed_by: by }
    and after.reads(:heading) == []
    and after.reads(:text) == []
}

// All that was in force inside `outer` is struck, and all else but `outer` itself is identical.
pub spec fn is_emptied(now: Section, was: Section, outer: Id, by: Source) -> Bool {
  was.provisions.size <= now.provisions.size and every id, before in was.provisions {
    if was.is_inside(id, outer) and before.repealed_by is none {
      is_struck(now.provisions[id], before, by)
    } else {
      id == outer or now.provisions[id] == before
    }
  }
}

pub spec fn is_repealed(now: Section, was: Section, id: Id, by: Source) -> Bool {
  id < was.provisions.size
    and now.provisions.size == was.provisions.size
    and is_emptied(now, was, id, by)
    and is_struck(now.provisions[id], was.provisions[id], by)
}

pub spec fn is_rewritten(now: Section, was: Section, id: Id, rewrite: Rewrite, by: Source) -> Bool {
  if id >= was.provisions.size or not is_emptied(now, was, id, by) { return false }
  before = was.provisions[id]
  after = now.provisions[id]
  after == Provision {
    ..before,
    heading: after.heading,
    text: after.text,
    subsections: after.subsections,
  }
    and after.reads(:heading)
      == (if rewrite.heading is some(given) { given.bytes } else { before.reads(:heading) })
    and after.reads(:text) == rewrite.text.bytes
    and spell_out(
      now.provisions[was.provisions.size..],
      rewrite.subsections.flat_map(each => each.flattened()),
    )
}

// ## Adding

// A position among a provision's subsections.
pub spec data Opening { parent: Id, position: Int }

pub spec fn end_of(section: Section, parent: Id) -> Opening {
  Opening { parent, position: section.provisions.get(parent)?.subsections.size else 0 }
}

pub spec fn opening(section: Section, add: Add, alone: Alone?) -> Opening? {
  id = try cited(section, add.target, alone)
  if add.position is :at_end { return end_of(section, id) }
  parent = section.provisions[id].parent
  at = try (try section.provisions.get(parent)).subsections.find(id)
  Opening { parent, position: if add.position is :before { at } else { at + 1 } }
}

pub spec fn is_free(section: Section, parent: Id, label: Str) -> Bool {
  parent < section.provisions.size and every id in section.provisions[parent].subsections {
    not section.provisions[id].goes_by(label, :current)
  }
}

// The first new provision is at this position in `parent`, whose others keep their order.
pub spec fn lists_next(now: Section, was: Section, parent: Id, position: Int) -> Bool {
  if not parent < was.provisions.size <= now.provisions.size { return false }
  listed = was.provisions[parent].subsections
  0 <= position <= listed.size
    and now.provisions[parent].subsections
      == listed[..position] + [was.provisions.size] + listed[position..]
}

spec fn is_added(now: Section, was: Section, at: Opening, outline: Outline) -> Bool {
  lists_next(now, was, at.parent, at.position)
    and spell_out(now.provisions[was.provisions.size..], outline.flattened())
    and every id, before in was.provisions {
      after = now.provisions[id]
      after
        == if id == at.parent {
          Provision { ..before, subsections: after.subsections }
        } else {
          before
        }
    }
}

// ## Renumbering

// The subsection that a renumbering calls `from`.
pub spec fn renumbered(was: Section, renumber: Renumber, from: Text, alone: Alone?) -> Id? {
  locate.in_force(was, renumber.target.cite.labels + [from], renumber.target.numbering, alone)
}

// Each `from` is a different subsection of the target, and each `to` is a different label, which
// none of the rest has.
pub spec fn can_renumber(was: Section, renumber: Renumber, alone: Alone?) -> Bool {
  parent = cited(was, renumber.target, alone) else return false
  every at, each in renumber.labels {
    renumbered(was, renumber, each.from, alone) is some(id)
      and was.provisions[id].parent == parent
      and (every earlier in renumber.labels[..at] {
        earlier.to != each.to and renumbered(was, renumber, earlier.from, alone) != id
      })
      and every other in was.provisions[parent].subsections {
        not was.provisions[other].goes_by(each.to, :current) or moves(was, renumber, other, alone)
      }
  }
}

spec fn moves(was: Section, renumber: Renumber, id: Int, alone: Alone?) -> Bool {
  any each in renumber.labels { renumbered(was, renumber, each.from, alone) == id }
}

spec fn is_relabeled(after: Provision, before: Provision, given: Renumbering) -> Bool {
  after == Provision { ..before, renumberings: after.renumberings }
    and after.renumberings == before.renumberings + [given]
}

// Each `from` is one of the target's own subsections, and has its new label. Nothing else differs.
pub spec fn is_renumbered(
  now: Section,
  was: Section,
  renumber: Renumber,
  alone: Alone?,
  by: Source,
) -> Bool {
  parent = cited(was, renumber.target, alone) else return false
  now.provisions.size == was.provisions.size
    and (every each in renumber.labels {
      renumbered(was, renumber, each.from, alone) is some(id)
        and was.provisions[id].parent == parent
        and is_relabeled(now.provisions[id], was.provisions[id], Renumbering { label: each.to, by })
    })
    and every id, before in was.provisions {
      now.provisions[id] == before or moves(was, renumber, id, alone)
    }
}

// No label that's been given is another subsection's too.
pub spec fn keeps_labels_apart(now: Section, was: Section) -> Bool {
  now.provisions.size == was.provisions.size and every id, after in now.provisions {
    if after.renumberings.size > was.provisions[id].renumberings.size {
      every other in now.provisions[after.parent].subsections {
        other == id
          or not now.provisions[other].goes_by(
            after.renumberings[after.renumberings.size - 1].label,
            :current,
          )
      }
    }
  }
}
