// Two bills, applied in both orders.
import format
import json { Json }
import ./bill { Bill }
import ./code { Code }
import ./enactment { Enactment }
import ./view { SectionView }

pub type Pair { names: List<Text>, forward: Enactment, backward: Enactment }

// It has no order if both orders give it.
pub data Result is Json { order: List<Text>?, shown: format.Flat<SectionView> }

pub data Comparison is Json { section: Text, order_matters: Bool, results: List<Result> }

// What a pair's comparisons add up to.
pub data Verdict is Json { order_matters: Bool = false }

pub fn Verdict.add(edit self, comparison: Comparison) {
  if comparison.order_matters { @order_matters = true }
}

pub fn Pair.new(take code: Frozen<Code>, bills: [Frozen<Bill>]) -> Pair {
  Pair {
    names: bills.map(bill => bill.name),
    forward: Enactment(code, bills),
    backward: Enactment(code, bills.reversed()),
  }
}

pub fn Pair.sections_in_reach(self) -> List<Text> { @forward.sections_in_reach() }

// Returns none for a section that the bills don't affect.
pub fn Pair.compare(self, number: Str) -> Comparison? {
  forward = try view.of_section(@forward, number)
  backward = view.of_section(@backward, number) else panic("both orders have the same sections")
  if forward == backward and not forward.is_affected_by(@forward) { return none }
  Comparison {
    section: number,
    order_matters: forward.law() != backward.law(),
    results: results(@names, forward, backward),
  }
}

fn results(names: [Text], take forward: SectionView, take backward: SectionView) -> List<Result> {
  if forward == backward { return [Result { order: none, shown: format.Flat(forward) }] }
  [
    Result { order: copy names, shown: format.Flat(forward) },
    Result { order: names.reversed(), shown: format.Flat(backward) },
  ]
}
