// The previews that one connection has open, and the lines that they've yet to send. Only the
// connection's own task writes to its socket, so lines never run into one another.
import tasks
import ./preview { Preview }
import ./protocol
import ./work

pub const max_open = 16

pub shared port Calls = OpenCalls {
  start,
  next_to_run,
  add_output,
  finish,
  take_output,
  has_output,
  times_taken,
  count,
  changes,
}

pub type OpenCalls {
  waiting: Deque<Preview> = Deque(),
  open: Size = 0,
  unsent: Text = "",
  takes: Int = 0,
  changed: tasks.Notify,
}

pub fn new() -> OpenCalls { OpenCalls { changed: tasks.Notify.new() } }

fn OpenCalls.start(edit self, take preview: Preview) {
  @waiting.push_back(preview)
  @open += 1
  @changed.wake_all()
}

fn OpenCalls.next_to_run(edit self) -> Preview? { @waiting.pop_front() }

fn OpenCalls.add_output(edit self, lines: Str) {
  @unsent.add(lines)
  @changed.wake_all()
}

fn OpenCalls.finish(edit self, last_line: Str) {
  @add_output(last_line)
  @open -= 1
}

fn OpenCalls.take_output(edit self) -> Text {
  @takes += 1
  @changed.wake_all()
  replace(edit @unsent, "")
}

fn OpenCalls.has_output(self) -> Bool { not @unsent.is_empty() }

fn OpenCalls.times_taken(self) -> Int { @takes }

fn OpenCalls.count(self) -> Size { @open }

fn OpenCalls.changes(self) -> tasks.Notify { @changed }

// Runs each preview that's started in a task of its own, until it's canceled.
pub fn run_all() {
  tasks.workers(
    max_tasks: max_open,
    next: () => Calls.changes().wait_for_item(() => Calls.next_to_run()),
    work: preview => run(preview),
  )
}

fn run(preview: Preview) {
  work.within_limits(() => preview.stream(send)) catch e {
    return Calls.finish(protocol.reply_line(preview.id, :error(e)))
  }

  Calls.finish(protocol.reply_line(preview.id, :done))
}

// Waits until the lines are on their way. So previews take turns, and for a client that's slow to
// read, each holds only one batch.
fn send(lines: Str) {
  if lines.is_empty() { return }
  before = Calls.times_taken()
  Calls.add_output(lines)
  is_taken = Calls.changes().wait_until(() => Calls.times_taken() > before)
  if not is_taken { fail work.canceled() }
}
