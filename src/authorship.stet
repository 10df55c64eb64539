// Who wrote each of a section's cross-references, and how it read to them. Two bills may each write
// part of one, and then neither saw it as it now reads.
import ./enactment { Enactment }
import ./markup { Source }
import ./references { Reference }
import ./section { Field, Id, Mention, Section }

// A reference as it reads when the bill of the instruction `by` is alone.
pub data Wording { by: Source, reference: Reference }

pub data Authored {
  mention: Mention,
  is_as_supplied: Bool,
  wordings: List<Wording>,  // empty unless a bill wrote some of its labels
}

pub fn in_section(enactment: Enactment, number: Str, home: Section) -> List<Authored> {
  supplied = enactment.code.sections.get(number).map(identities) else Set<Identity>()
  var all = credited(home, supplied)
  if all.all(each => each.wordings.is_empty()) { return all }

  var known = Map<(Size, Source), Reference>()
  for _, drafts in enactment.alone {
    alone = drafts.get(number) else continue
    originals = credited(alone.section, supplied)
    groups = grouped(originals)
    for (by, id, field), group in grouped(all) {
      same = alone.section.counterpart(home, id) else continue
      written = groups.get((by, same, field)) else continue
      for (at, reference) in pair_off(group, written) { known[(at, by)] = reference }
    }
  }

  // A reference that neither bill has in this place when it's alone is taken as it stands.
  for at, edit each in all {
    found = each.wordings.filter_map(wording => {
      Wording { by: wording.by, reference: try known.get((at, wording.by)) }
    })

    if not found.is_empty() { each.wordings = found }
  }

  all
}

// What stays the same about a supplied reference when the text around it changes.
type Identity = (Id, Field, Int, Text)

fn identity(section: Section, mention: Mention) -> Identity {
  markup = section.provisions[mention.id].markup(mention.field)
  offset = markup.supplied_before(mention.reference.spans[0].from)
  (mention.id, mention.field, offset, "{mention.reference}")
}

fn identities(section: Section) -> Set<Identity> {
  Set.of(section.mentions().map(mention => identity(section, mention)))
}

// The section's references, with each one's writers, as if they had all seen it as it stands.
fn credited(section: Section, supplied: Set<Identity>) -> List<Authored> {
  section.mentions().map(mention => {
    reference = mention.reference
    markup = section.provisions[mention.id].markup(mention.field)
    var writers = Set.of(reference.spans.flat_map(span => markup.inserters(span)))

    // To turn "7(a) and (b)" into "7(z) and (b)" leaves the (b) alone, even if the 7 is retyped.
    is_as_supplied = writers.is_empty() and supplied.has(identity(section, mention))
    if not is_as_supplied {
      writers.extend(reference.shared.flat_map(span => markup.inserters(span)))
    }

    Authored { mention, is_as_supplied, wordings: writers.map(by => Wording { by, reference }) }
  })
}

// The references that one instruction helped to write in one heading or text, with their positions
// among the section's.
type Group = List<(Size, Reference)>

fn grouped(all: [Authored]) -> Map<(Source, Id, Field), Group> {
  var groups = Map<(Source, Id, Field), Group>()
  for at, each in all {
    for wording in each.wordings {
      key = (wording.by, each.mention.id, each.mention.field)
      groups.get_or_insert(key, []).push((at, wording.reference))
    }
  }

  groups
}

// Gives each position in `group` the reference that it was in `written`, going in order. If the
// other bill has added or removed some, those that read the same are matched first.
fn pair_off(group: Group, written: Group) -> Group {
  unchanged = if group.size == written.size {
    Set<Text>()
  } else {
    Set.of(group.map(each => "{each.1}")).intersection(Set.of(written.map(each => "{each.1}")))
  }

  var changed = written.filter(each => not unchanged.has("{each.1}")).reversed()
  var paired = Group()
  for (at, reference) in group {
    if unchanged.has("{reference}") {
      paired.push((at, reference))
    } else if changed.pop() is some((_, original)) {
      paired.push((at, original))
    }
  }

  paired
}
