// The code as it would be if some bills passed, in order.
import ./bill { Bill }
import ./code { Code }
import ./draft { Attempt, Draft }
import ./section { Section }

pub type Enactment { pub readonly code: Frozen<Code>, pub readonly drafts: Map<Text, Draft> }

pub fn Enactment.new(take code: Frozen<Code>, bills: [Frozen<Bill>]) -> Enactment {
  var drafts = Map<Text, Draft>()
  for bill in bills {
    for number, _ in bill.by_section {
      if not drafts.has(number) { drafts[number] = Draft(code, bills, number) }
    }
  }

  Enactment { code, drafts }
}

// Only amends one section and those that it refers to, which is all that its preview reads.
pub fn Enactment.around(take code: Frozen<Code>, bills: [Frozen<Bill>], number: Str) -> Enactment {
  var drafts = Map<Text, Draft>()
  drafts[number] = Draft(code, bills, number)
  for cited in drafts[number].section.cited_sections() {
    if not drafts.has(cited) and bills.any(bill => bill.by_section.has(cited)) {
      drafts[cited] = Draft(code, bills, cited)
    }
  }

  Enactment { code, drafts }
}

pub fn Enactment.section(self, number: Str) -> read Section? {
  if @drafts.get(number) is some(draft) { draft.section } else { @code.sections.get(number) }
}

// What became of each instruction for this section.
pub fn Enactment.attempts(self, number: Str) -> [Attempt] {
  if @drafts.get(number) is some(found) { found.attempts } else { [] }
}

// The sections that the bills name, and those that refer to them. They're in the code's order,
// followed by any that the code doesn't have.
pub fn Enactment.sections_in_reach(self) -> List<Text> {
  named = @drafts.keys()
  var reached = Set.of(named)
  for number in named { reached.extend(@code.citers_of(number)) }
  supplied: List<Text> =
    @code.sections.filter_map((number, _) => if reached.has(number) { number } else { none })
  supplied + named.filter(number => not @code.sections.has(number))
}
