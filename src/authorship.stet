// Who wrote each of a section's cross-references, and how it read to them. Two bills may each write
// part of one, and then neither saw it as it now reads.
import ./enactment { Enactment }
import ./markup { Markup, Origin, Source }
import ./references { Reference }
import ./section { Field, Id, Mention, Section }

// A reference as it reads when the bill of the instruction `by` is alone.
pub data Wording { by: Source, reference: Reference }

// How a reference came to read as it does.
pub type Provenance =
  | supplied  // The code has it, and no bill wrote any of its own labels.
  | reshaped  // No bill wrote its labels, but one changed what's around them, and so how they read.
  | written   // A bill wrote some of its labels.
  | repeated  // The code has it, and a rewrite wrote it again but left it wholly unmarked.

// It has a wording for each instruction that wrote or repeated some of its labels.
pub data Authored { mention: Mention, provenance: Provenance, wordings: List<Wording> }

pub fn in_section(enactment: Enactment, number: Str, home: Section) -> List<Authored> {
  // Unless two bills amend the section, each writer saw it as it stands, and meant any reference
  // to another law to be one.
  is_shared = enactment.alone.count((_, drafts) => drafts.has(number)) > 1
  mentions = home.mentions(with_other_laws: is_shared)
  if mentions.is_empty() { return [] }

  supplied = enactment.code.sections.get(number).map(identities) else Set<Identity>()
  var all = credited(home, mentions, supplied)
  if is_shared and all.any(each => not each.wordings.is_empty()) {
    reword(edit all, wordings_alone(enactment, number, all, supplied))
  }

  all
}

// ## Who wrote each reference

// What stays the same about a supplied reference when the text around it changes.
type Identity = (Id, Field, Int, Text)

fn identity(section: Section, mention: Mention) -> Identity {
  markup = section.provisions[mention.id].markup(mention.field)
  offset = markup.supplied_before(mention.reference.extents[0].from)
  (mention.id, mention.field, offset, "{mention.reference}")
}

fn identities(section: Section) -> Set<Identity> {
  Set.of(section.mentions().map(mention => identity(section, mention)))
}

// The section's references, with each one's writers, as if they had all seen it as it stands.
fn credited(
  section: Section,
  take mentions: List<Mention>,
  supplied: Set<Identity>,
) -> List<Authored> {
  var all = List<Authored>()
  all.reserve(mentions.size)
  for mention in take mentions { all.push(credit(section, mention, supplied)) }
  all
}

fn credit(section: Section, take mention: Mention, supplied: Set<Identity>) -> Authored {
  reference = mention.reference
  markup = section.provisions[mention.id].markup(mention.field)
  var writers = Set.of(reference.extents.flat_map(extent => markup.writers(extent)))

  // To turn "7(a) and (b)" into "7(z) and (b)" leaves the (b) alone, even if the 7 is retyped.
  if writers.is_empty() and supplied.has(identity(section, mention)) {
    return Authored { mention, provenance: :supplied, wordings: [] }
  }

  writers.extend(reference.shared.flat_map(extent => markup.writers(extent)))
  if writers.is_empty() {
    return Authored { mention, provenance: :reshaped, wordings: [] }
  }

  is_repeated = markup.rewritten_by() is not none
    and is_unmarked(reference, markup)
    and supplied.has(identity(section, mention))
  wordings = writers.map(by => Wording { by, reference })
  Authored { mention, provenance: if is_repeated { :repeated } else { :written }, wordings }
}

fn is_unmarked(reference: Reference, markup: Markup) -> Bool {
  (reference.names + reference.extents + reference.shared).all(extent => markup.is_unmarked(extent))
}

// ## How each read to its writers

// How a reference read for an instruction, by the reference's position among the section's.
type Known = Map<(Size, Source), Reference>

// Finds the section's references again in each bill's own draft.
fn wordings_alone(
  enactment: Enactment,
  number: Str,
  all: [Authored],
  supplied: Set<Identity>,
) -> Known {
  draft = enactment.drafts[number]
  groups = grouped(all)
  var known = Known()
  for _, drafts in enactment.alone {
    alone = drafts[number].section
    originals = credited(alone, alone.mentions(with_other_laws: true), supplied)
    groups_alone = grouped(originals)
    for (by, id, field), group in groups {
      same = draft.displaced.get((by, id)) else alone.counterpart(draft.section, id) else continue
      written = groups_alone.get((by, same, field)) else continue
      markup = draft.section.provisions[id].markup(field)
      paired = pair_up(group, markup, written, alone.provisions[same].markup(field))
      for (at, reference) in take paired {
        // One that has become this code's is taken as it stands.
        if reference.is_other_law and not all[at].mention.reference.is_other_law { continue }
        known[(at, by)] = reference
      }
    }
  }

  known
}

// A reference that neither bill has in this place when it's alone is taken as it stands.
fn reword(edit all: [Authored], known: Known) {
  for at, edit each in all {
    found = each.wordings.filter_map(wording => {
      Wording { by: wording.by, reference: try known.get((at, wording.by)) }
    })

    if not found.is_empty() { each.wordings = found }
  }
}

// A reference, with its position among the section's.
data Placed { at: Size, reference: read Reference }

// The references that one instruction helped to write in one heading or text.
type Group = List<Placed>

fn grouped(all: [Authored]) -> Map<(Source, Id, Field), Group> {
  var groups = Map<(Source, Id, Field), Group>()
  for at, each in all {
    for wording in each.wordings {
      key = (wording.by, each.mention.id, each.mention.field)
      groups.get_or_insert(key, []).push(Placed { at, reference: each.mention.reference })
    }
  }

  groups
}

// ## Pairing an instruction's references with those that it writes alone

// Gives each position in `group` the reference that it was in `written`.
fn pair_up(group: Group, markup: Markup, written: Group, alone: Markup) -> List<(Size, Reference)> {
  if read_the_same(group, written) { return pair_off(group, written) }
  pair_by_origins(traced(group, markup), traced(written, alone))
}

fn read_the_same(group: Group, written: Group) -> Bool {
  group.size == written.size and every nth, each in group {
    other = written[nth].reference
    "{each.reference}" == "{other}" and each.reference.is_other_law == other.is_other_law
  }
}

// A reference, with where each of its labels came from.
data Traced { placed: Placed, origins: List<Origin> }

fn traced(group: Group, markup: Markup) -> List<Traced> {
  origins = markup.origins()
  group.map(placed => {
    labels = placed.reference.shared + placed.reference.extents
    Traced { placed, origins: labels.map(extent => origins.at(extent.from)) }
  })
}

// Many references may read the same, so each is known by those of its labels that the other bill
// has left. Those that have none left, as when the instruction inserted them somewhere else, are
// paired off among themselves.
fn pair_by_origins(group: [Traced], written: [Traced]) -> List<(Size, Reference)> {
  parts = by_labels_in(written, group)
  sources = by_labels_in(group, written)
  var paired = pair_off(unmatched(parts, sources), unmatched(sources, parts))
  for labels, placed in parts {
    paired.append(pair_off(placed, sources.get(labels) else continue))
  }

  paired
}

type Parts = Map<List<Origin>, Group>

// Divides the group by the labels that each of its references has in common with `other`.
fn by_labels_in(other: [Traced], group: [Traced]) -> Parts {
  labels = Set.of(other.flat_map(each => each.origins))
  var parts = Parts()
  for each in group {
    parts.get_or_insert(each.origins.filter(origin => labels.has(origin)), []).push(each.placed)
  }

  parts
}

// The references whose labels the other bill has put together in a new way.
fn unmatched(parts: Parts, others: Parts) -> Group {
  var group = Group()
  for labels, placed in parts {
    if not labels.is_empty() and not others.has(labels) { group.extend(placed) }
  }

  group.sorted_by(each => each.at)
}

// Goes in order. If the other bill has added or removed some, those that read the same are matched
// first.
fn pair_off(group: Group, written: Group) -> List<(Size, Reference)> {
  var unchanged = Map<Text, Reference>()
  if group.size != written.size {
    readings = Set.of(group.map(each => "{each.reference}"))

    // Of two that read the same, this code's is kept, so that a doubt can't hide a broken one.
    for each in written.sorted_by(each => not each.reference.is_other_law) {
      if readings.has("{each.reference}") { unchanged["{each.reference}"] = each.reference }
    }
  }

  var changed = written.filter(each => not unchanged.has("{each.reference}")).reversed()
  var paired = List<(Size, Reference)>()
  for each in group {
    if unchanged.get("{each.reference}") is some(original) {
      paired.push((each.at, original))
    } else if changed.pop() is some(original) {
      paired.push((each.at, original.reference))
    }
  }

  paired
}
