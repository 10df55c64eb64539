// A section as some bills would leave it. The supplied code itself is never changed.
import ./amend
import ./bill { Bill }
import ./code { Code }
import ./locate { Alone, Refusal }
import ./markup { Source }
import ./section { Section }

pub type Outcome = applied | refused(Refusal)
pub data Attempt { source: Source, outcome: Outcome }

pub data Draft { number: Text, section: Section, attempts: List<Attempt> = [] }

// Applies one bill, alone.
pub fn Draft.new(code: Code, bill: Bill, number: Str) -> Draft {
  claim if code.sections.get(number) is some(supplied) { result.section.hides_nothing_of(supplied) }

  Draft { number, section: code.sections.get(number) else Section.absent() }.then(bill, alone: none)
}

// Applies a bill. If the draft already has another, `alone` is the section after just this one.
pub fn Draft.then(take self, bill: Bill, alone: read Section?) -> Draft {
  claim every supplied: Section {
    if (old @section).hides_nothing_of(supplied) { result.section.hides_nothing_of(supplied) }
  }

  for at in bill.by_section.get(@number) else return self {
    by = Source { bill: bill.name, instruction: at + 1 }
    own: Alone? = if alone is some(section) { Alone { by, section } } else { none }
    @attempt(bill.instructions[at], by, own)
  }

  self
}

// An instruction that's refused doesn't stop the ones after it.
fn Draft.attempt(edit self, instruction: bill.Instruction, source: Source, alone: Alone?) {
  // Every instruction is accounted for, and one that's reported has changed nothing.
  claim @attempts.size == (old @attempts).size + 1
  claim @attempts[..@attempts.size - 1] == old @attempts
  claim @attempts[@attempts.size - 1].source == source
  claim if @attempts[@attempts.size - 1].outcome is :refused(_) {
    identical(@section, old @section)
  }

  amend.carry_out(edit @section, instruction, source, alone) catch refusal {
    return @attempts.push(Attempt { source, outcome: :refused(refusal) })
  }

  @attempts.push(Attempt { source, outcome: :applied })
}
