// The code as it would be if some bills passed, in order.
import ./bill { Bill }
import ./code { Code }
import ./draft { Attempt, Draft }
import ./section { Section }

// The sections that some bills name, by their numbers.
type Drafts = Map<Text, Frozen<Draft>>

pub type Enactment {
  pub readonly code: Frozen<Code>,
  pub readonly drafts: Drafts,
  pub readonly alone: Map<Text, Frozen<Drafts>> = Map(),  // for each bill of a pair, by its name
}

pub fn Enactment.new(take code: Frozen<Code>, bill: Bill) -> Enactment {
  drafts = drafts_of(code, bill)
  Enactment { code, drafts }
}

fn drafts_of(code: Code, bill: Bill) -> Drafts {
  var drafts = Drafts()
  for number, _ in bill.by_section { drafts[number] = Frozen.of(Draft(code, bill, number)) }
  drafts
}

// Returns the order given, and then the other.
pub fn in_both_orders(code: Frozen<Code>, first: Bill, second: Bill) -> (Enactment, Enactment) {
  var alone = Map<Text, Frozen<Drafts>>()
  alone[first.name] = Frozen.of(drafts_of(code, first))
  alone[second.name] = Frozen.of(drafts_of(code, second))
  (in_order(code, alone, first, second), in_order(code, alone, second, first))
}

fn in_order(
  take code: Frozen<Code>,
  take alone: Map<Text, Frozen<Drafts>>,
  first: Bill,
  second: Bill,
) -> Enactment {
  var drafts: Drafts = copy alone[first.name]
  for number, own in alone[second.name] {
    drafts[number] = match alone[first.name].get(number) {
      some(earlier) => Frozen.of(earlier.then(second, own.section))
      none => own
    }
  }

  Enactment { code, drafts, alone }
}

// Only amends one section and those that it refers to, which is all that its preview reads.
pub fn Enactment.around(take code: Frozen<Code>, bill: Frozen<Bill>?, number: Str) -> Enactment {
  var drafts = Drafts()
  passed = bill else return Enactment { code, drafts }
  drafts[number] = Frozen.of(Draft(code, passed, number))
  for cited in drafts[number].section.cited_sections() {
    if not drafts.has(cited) and passed.by_section.has(cited) {
      drafts[cited] = Frozen.of(Draft(code, passed, cited))
    }
  }

  Enactment { code, drafts }
}

pub fn Enactment.section(self, number: Str) -> read Section? {
  if @drafts.get(number) is some(draft) { draft.section } else { @code.sections.get(number) }
}

// A section as one of the bills would leave it if there were no other.
pub fn Enactment.section_alone(self, bill: Str, number: Str) -> read Section? {
  drafts = @alone.get(bill) else return @section(number)
  if drafts.get(number) is some(draft) { draft.section } else { @code.sections.get(number) }
}

// What became of each instruction for this section.
pub fn Enactment.attempts(self, number: Str) -> [Attempt] {
  if @drafts.get(number) is some(found) { found.attempts } else { [] }
}

// The sections that the bills name, and those that refer to them. They're in the code's order,
// followed by any that the code doesn't have.
pub fn Enactment.sections_in_reach(self) -> List<Text> {
  named = @drafts.keys()
  var reached = Set.of(named)
  for number in named { reached.extend(@code.citers_of(number)) }
  supplied: List<Text> =
    @code.sections.filter_map((number, _) => if reached.has(number) { number } else { none })
  supplied + named.filter(number => not @code.sections.has(number))
}
