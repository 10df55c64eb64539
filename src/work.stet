// Runs long work on another thread, so that it doesn't hold up other calls.
import cores
import ./protocol { CallError }

pub fn compute<R: Copy + Owned>(f: pure fn() -> R fails CallError) -> R {
  cores.compute(f) else fail canceled()
}

pub fn canceled() -> CallError { CallError { error: :busy, message: "the call was canceled" } }
