// Changes take turns. Each holds several copies of its building until it has been saved, and there
// may only be memory for one of those at a time.
import error
import semaphore
import tasks

pub shared port Turns = semaphore.Semaphore

pub fn run<R: Owned, E>(change: fn() -> R fails E | error.Error) -> R fails E | error.Error {
  semaphore.with_permit(Turns, () => change()) catch tasks.CancelReason(_) {
    fail error.new(503, "a change was canceled before its turn")
  }
}
