// Withdraws the times that repairs have missed, and the bookings that nobody started, so that no
// tenant is left with an end that has passed.
import tasks
import server/rules
import ./state { database }
import ./turns

const check_interval = 10s

pub fn watch() {
  loop {
    overdue = database.state().overdue(Clock.now())
    for building in overdue {
      // If this fails, the building is still overdue next time.
      turns.run(
        () => database.change(
          rules.no_caller(),
          (state, tx) => state.forget_past_ends(building, tx.now),
        )
      ) catch e {
        Log.line("can't save an overrun in {building}: {e}")
      }
    }

    if tasks.sleep(check_interval) is not :woke { return }
  }
}
