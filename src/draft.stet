// A section as some bills would leave it. The supplied code itself is never changed.
import ./amend
import ./bill { Bill }
import ./code { Code }
import ./effects
import ./locate { Alone, Refusal }
import ./markup { Source }
import ./section { Field, Id, Section }

pub type Outcome = applied | refused(Refusal)
pub data Attempt { source: Source, outcome: Outcome }

pub data Draft {
  number: Text,
  section: Section,
  attempts: List<Attempt> = [],

  // For an instruction that inserts in none of the provisions that it does with its bill alone,
  // the one there that each of them here stands for.
  displaced: Map<(Source, Id), Id> = Map(),
}

// There's an attempt for each of the bill's instructions for this section.
pub spec fn account_for(attempts: [Attempt], bill: Bill, number: Str) -> Bool {
  every at, instruction in bill.instructions {
    if instruction.section() == number {
      attempts.any(each => each.source.bill == bill.name and each.source.instruction == at + 1)
    }
  }
}

// Applies one bill, alone.
pub fn Draft.new(code: Code, bill: Bill, number: Str) -> Draft {
  claim if code.sections.get(number) is some(supplied) { result.section.hides_nothing_of(supplied) }
  claim result.number == number and account_for(result.attempts, bill, number)

  Draft { number, section: code.sections.get(number) else Section.absent() }.then(bill, alone: none)
}

// Applies a bill. If the draft already has another, `alone` is the section after just this one.
pub fn Draft.then(take self, bill: Bill, alone: read Section?) -> Draft {
  claim every supplied: Section {
    if (old @section).hides_nothing_of(supplied) { result.section.hides_nothing_of(supplied) }
  }

  // The bill's instructions are each tried once, in order, and earlier outcomes stand.
  spec positions = bill.by_section.get(old @number) else []
  spec earlier = old @attempts
  claim result.number == old @number and account_for(result.attempts, bill, old @number)
  claim result.attempts.size == earlier.size + positions.size
    and earlier.is_prefix_of(result.attempts)
  claim every nth, at in positions {
    source = result.attempts[earlier.size + nth].source
    source.bill == bill.name and source.instruction == at + 1
  }

  // Each is tried under its own number, and judged by the draft that was given for its bill.
  claim before Draft.attempt(_, instruction, source, own) {
    bill.instructions.get(source.instruction - 1) == instruction and match alone {
      some(section) =>
        own is some(given) and given.by == source and identical(given.section, section)
      none => own is none
    }
  }

  for at in bill.by_section.get(@number) else return self {
    by = Source { bill: bill.name, instruction: at + 1 }
    own: Alone? = if alone is some(section) { Alone { by, section } } else { none }
    @attempt(bill.instructions[at], by, own)
  }

  prove every at in positions {
    @attempts.any(each => each.source.bill == bill.name and each.source.instruction == at + 1)
  }

  if alone is some(section) { @displaced = find_displaced(@section, section) }
  self
}

// An instruction that's refused doesn't stop the ones after it.
fn Draft.attempt(edit self, instruction: bill.Instruction, source: Source, alone: Alone?) {
  // Every instruction is accounted for, and one that's reported has changed nothing.
  claim @attempts.size == (old @attempts).size + 1
  claim @attempts[..@attempts.size - 1] == old @attempts
  claim @attempts[@attempts.size - 1].source == source
  claim if @attempts[@attempts.size - 1].outcome is :refused(_) {
    identical(@section, old @section)
  }

  // One that isn't reported has been carried out.
  claim if effects.can_apply(old @section, instruction, alone) {
    @attempts[@attempts.size - 1].outcome is :applied
      and effects.is_carried_out(@section, old @section, instruction, source, alone)
  } else {
    @attempts[@attempts.size - 1].outcome is :refused(_)
  }

  amend.carry_out(edit @section, instruction, source, alone) catch refusal {
    return @attempts.push(Attempt { source, outcome: :refused(refusal) })
  }

  @attempts.push(Attempt { source, outcome: :applied })
}

// The provisions are paired off in order, and any extra ones here stand for the last.
fn find_displaced(section: Section, alone: Section) -> Map<(Source, Id), Id> {
  var displaced = Map<(Source, Id), Id>()
  here = inserted_in(section)
  for by, meant in inserted_in(alone) {
    ids = here.get(by) else continue
    known = Set.of(meant)
    if ids.any(id => alone.counterpart(section, id) is some(same) and known.has(same)) { continue }
    for at, id in ids { displaced[(by, id)] = meant[min(at, meant.size - 1)] }
  }

  displaced
}

// The provisions that each instruction has inserted text in, apart from those that it added. All of
// a rewrite's text counts, even if none of it is marked.
fn inserted_in(section: Section) -> Map<Source, List<Id>> {
  var found = Map<Source, List<Id>>()
  for id, provision in section.provisions {
    for field in Field.all {
      markup = provision.markup(field)
      if markup.rewritten_by() is some(by) { found[by] = [id] }
      for run in markup.runs {
        if run.inserted_by == provision.added_by { continue }
        edit ids = found.get_or_insert(run.inserted_by else continue, [])
        if ids.last() != id { ids.push(id) }
      }
    }
  }

  found
}

// Where the text that `by` inserted in the provision `id` stands when its bill is alone. For text
// in what only the other bill adds, that's the nearest provision around it that this bill knows.
pub fn Draft.place_alone(self, alone: Section, id: Id, by: Source) -> Id? {
  @displaced.get((by, id))
    else @section.lineage(id).filter_map(each => alone.counterpart(@section, each)).first()
}
