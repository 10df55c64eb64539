// Handles one connection. Requests are taken in order, so a preview sees the uploads before it and
// none after it. Previews then run at the same time, and their lines are interleaved.
import net
import shared_state
import tasks
import server/config
import server/listener { Connection, EndReason }
import ./bill { Bill }
import ./calls { Calls, max_open }
import ./code { Code }
import ./library { Library, Shared }
import ./preview { Preview, Subject }
import ./protocol { CallError, Name, max_request_size, reply_line }
import ./work

pub const options: listener.Options = listener.Options {
  files_per_connection: 0,
  memory_per_connection: 1 << 20,  // for ordinary calls, since the largest are rare
  shutdown_timeout: 4s,
}

pub fn handle_connection(edit connection: Connection) {
  with Calls = calls.new() {
    tasks.cancel_when(() => converse(edit connection), calls.run_all)
  }
}

// A client that has stopped sending, or has sent nonsense, still gets what it had asked for.
fn converse(edit connection: Connection) {
  error = take_requests(edit connection) catch reason {
    if reason is :closed | :too_long { finish_open_calls(edit connection) }
    fail reason
  }

  finish_open_calls(edit connection)
  send(edit connection, reply_line(none, :error(error)))
}

fn finish_open_calls(edit connection: Connection) {
  send_until_at_most(edit connection, 0)
  connection.mark_idle()  // Otherwise the listener resets the connection, which can lose replies.
}

// Returns at a line whose id can't be read, since the client may be speaking some other protocol,
// and otherwise couldn't tell which call had failed.
fn take_requests(edit connection: Connection) -> CallError {
  loop {
    send_until_at_most(edit connection, max_open - 1)
    line = next_line(edit connection) else continue
    id = work.within_limits(() => work.compute(() => protocol.read_id(line))) catch e { return e }
    work.within_limits(() => begin_call(id, line)) catch e {
      Calls.add_output(reply_line(id, :error(e)))
    }
  }
}

// Sends what's ready, and goes on until no more than `open` previews are open.
fn send_until_at_most(edit connection: Connection, open: Int) {
  while Calls.has_output() or Calls.count() > open {
    if not Calls.changes().wait_until(() => Calls.has_output()) { fail EndReason.aborted }
    send(edit connection, Calls.take_output())
    if 0 < Calls.count() <= open { break }  // A long preview mustn't keep requests waiting.
  }
}

// A client may be in the middle of an upload, and read nothing until that's sent.
fn send(edit connection: Connection, lines: Str) {
  connection.send_while_reading(lines, max_request_size)
}

// Returns none if there's something to send first. A client that awaits a preview isn't idle.
fn next_line(edit connection: Connection) -> List<u8>? {
  if Calls.count() == 0 {
    connection.idle_timeout = options.idle_timeout
    connection.mark_idle()
    return connection.read_line(max_request_size)
  }

  connection.idle_timeout = forever
  connection.read_line_or(max_request_size, Calls.changes(), () => Calls.has_output())
}

fn begin_call(id: Int, line: [u8]) {
  call = work.compute(() => Frozen.of(protocol.read_call(line)))
  match call {
    :put_code(put) => {
      code = build(() => Code(put.sections) catch e {
        fail CallError { error: :bad_request, message: "section {e.number} appears twice" }
      })

      change(id, library => library.put_code(put.name, code, line.size))
    }
    :put_bill(put) => {
      bill = build(() => Bill(put.name, put.instructions))
      change(id, library => library.put_bill(bill, line.size))
    }
    :remove_code(remove) => change(id, library => library.remove_code(remove.name))
    :remove_bill(remove) => change(id, library => library.remove_bill(remove.name))
    :preview_section(asked) => {
      bills: List<Name> = if asked.bill is some(name) { [name] } else { [] }
      start_preview(id, asked.code, bills, :section(asked.section))
    }
    :preview_bill(asked) => start_preview(id, asked.code, [asked.bill], :bill)
    :preview_pair(asked) => start_preview(id, asked.code, asked.bills, :pair)
  }
}

fn build<T: Copy + Owned>(f: pure fn() -> T fails CallError) -> Frozen<T> {
  built = work.compute(() => Frozen.of(f()))

  // What's kept has to leave room to read the next request, or its connection would be reset.
  if not config.has_memory_for_growth(2 * max_request_size) { fail library.full() }
  built
}

fn change(id: Int, f: pure fn(edit Library) fails CallError) {
  shared_state.change(Shared, (library, _) => f(edit library))
  Calls.add_output(reply_line(id, :done))
}

fn start_preview(id: Int, code: Str, bills: [Name], take subject: Subject) {
  papers = shared_state.read(Shared, library => library.fetch(code, bills))
  Calls.start(Preview { id, papers, subject })
}

// The listener calls this whenever a connection ends, unless handle_connection returned normally.
pub fn send_goodbye(socket: net.Conn, reason: listener.EndReason) {
  line = match reason {
    :full => protocol.error_line(none, :busy, "the server is full")
    :too_long => protocol.error_line(none, :too_long, "a request may have {max_request_size} bytes")
    :draining | :idle | :stopped(_) | :closed | :aborted => return
  }

  _ = Net.write(socket, line)
}
