// Keeps one call's work from holding up or crowding out the others.
import cores
import tasks
import ./library
import ./protocol { CallError }

// A few instructions can ask for any amount of work, as each may multiply the text.
const limits = tasks.Limits { cpu: :total(30s), memory: 1 << 30 }

// Runs `f` on another thread.
pub fn compute<R: Copy + Owned>(f: pure fn() -> R fails CallError) -> R {
  cores.compute(f) else fail canceled()
}

// Runs one call. If it goes over the limits or panics, that call alone fails.
pub fn within_limits<R: Copy + Owned>(call: concurrent fn() -> R fails CallError) -> R {
  tasks.isolated(limits, f: call) catch tasks.StopReport(report) { fail error_for(report) }
}

fn error_for(report: tasks.StopReport) -> CallError {
  match report.reason {
    :cpu => CallError { error: :too_costly, message: "the call took too much processor time" }
    :memory if report.out_of_shared_memory => library.full()
    :memory => CallError { error: :too_costly, message: "the call took too much memory" }
    :panic => CallError { error: :internal, message: "the call hit a bug in the server" }
    :canceled | :shutdown => canceled()
  }
}

pub fn canceled() -> CallError { CallError { error: :busy, message: "the call was canceled" } }
