// What clients have supplied, by name. Each entry is frozen, so a call that has fetched one keeps
// that version even if another client replaces it.
import shared_state { SharedState, Table, Visitor }
import ./code { Code }

pub shared port Shared = SharedState<Library>

pub type Library { codes: Table<Text, Frozen<Code>> = Table() }

fn Library.visit_tables(edit self, edit visitor: Visitor) { @codes.visit(edit visitor) }

pub fn new() -> SharedState<Library> { shared_state.new(Library {}, Library.visit_tables) }

pub fn Library.put_code(edit self, name: Str, take code: Frozen<Code>) { @codes.put(name, code) }

pub fn Library.code(self, name: Str) -> Frozen<Code>? { @codes.get(name) }
