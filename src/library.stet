// What clients have supplied, by name. Each entry is frozen, so a call that has fetched one keeps
// that version even if another client replaces it.
import shared_state { SharedState, Table, Visitor }
import ./bill { Bill }
import ./code { Code }
import ./protocol { CallError, Name }

pub shared port Shared = SharedState<Library>

pub type Library {
  codes: Table<Text, Frozen<Code>> = Table(),
  bills: Table<Text, Frozen<Bill>> = Table(),
}

fn Library.visit_tables(edit self, edit visitor: Visitor) {
  @codes.visit(edit visitor)
  @bills.visit(edit visitor)
}

pub fn new() -> SharedState<Library> { shared_state.new(Library {}, Library.visit_tables) }

pub fn Library.put_code(edit self, name: Str, take code: Frozen<Code>) { @codes.put(name, code) }

pub fn Library.put_bill(edit self, take bill: Frozen<Bill>) { @bills.put(copy bill.name, bill) }

// All that one preview reads.
pub data Papers { code: Frozen<Code>, bills: List<Frozen<Bill>> }

pub fn Library.fetch(self, code: Str, bills: [Name]) -> Papers {
  Papers {
    code: @codes.get(code) else fail not_found("code", code),
    bills: bills.map(name => @bills.get(name) else fail not_found("bill", name)),
  }
}

fn not_found(kind: Str, name: Str) -> CallError {
  CallError { error: :not_found, message: "there's no {kind} named {name}" }
}
