// What clients have supplied, by name. Each entry is frozen, so a call that has fetched one keeps
// that version even if another client replaces it.
import shared_state { SharedState, Table, Visitor }
import ./bill { Bill }
import ./code { Code }
import ./protocol { CallError, Name }

pub shared port Shared = SharedState<Library>

// Each code and bill counts as the size of the request that brought it.
const quota = 256 << 20

pub type Library {
  codes: Table<Text, Entry<Code>> = Table(),
  bills: Table<Text, Entry<Bill>> = Table(),
  room: Size = quota,
}

data Entry<T: Copy + Owned> { value: Frozen<T>, size: Size }

fn Library.visit_tables(edit self, edit visitor: Visitor) {
  @codes.visit(edit visitor)
  @bills.visit(edit visitor)
}

pub fn new() -> SharedState<Library> { shared_state.new(Library {}, Library.visit_tables) }

pub fn Library.put_code(edit self, name: Str, take code: Frozen<Code>, size: Size) {
  @make_room(size, replaced: @codes.get(name)?.size else 0)
  @codes.put(name, Entry { value: code, size })
}

pub fn Library.put_bill(edit self, take bill: Frozen<Bill>, size: Size) {
  @make_room(size, replaced: @bills.get(bill.name)?.size else 0)
  @bills.put(copy bill.name, Entry { value: bill, size })
}

fn Library.make_room(edit self, size: Size, replaced: Size) {
  @room = Size.of(@room + replaced - size) else fail full()
}

pub fn Library.remove_code(edit self, name: Str) {
  @room += @codes.get(name)?.size else fail not_found("code", name)
  @codes.remove(name)
}

pub fn Library.remove_bill(edit self, name: Str) {
  @room += @bills.get(name)?.size else fail not_found("bill", name)
  @bills.remove(name)
}

// All that one preview reads.
pub data Papers { code: Frozen<Code>, bills: List<Frozen<Bill>> }

pub fn Library.fetch(self, code: Str, bills: [Name]) -> Papers {
  Papers {
    code: @codes.get(code)?.value else fail not_found("code", code),
    bills: bills.map(name => @bills.get(name)?.value else fail not_found("bill", name)),
  }
}

fn not_found(kind: Str, name: Str) -> CallError {
  CallError { error: :not_found, message: "there's no {kind} named {name}" }
}

pub fn full() -> CallError {
  CallError { error: :full, message: "there's no room until some codes or bills are removed" }
}
