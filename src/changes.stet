// Previews or publishes a worker's change. One that's published gets its reply only once it's
// safely on disk.
import error
import server/rules
import server/saved_state
import ./memory
import ./names { Name }
import ./protocol { Mode }
import ./roster { Worker }
import ./state { Change, Outcome, State, database }
import ./turns

pub fn run(mode: Mode, worker: Worker, building: Name, change: Change) -> List<Text> {
  // A preview saves nothing, and devices only hear of what's saved.
  claim if mode is :preview { saved_state.Database.change never called }

  // Both modes pass the request on as it was made, and a preview starts from what has been saved.
  claim if succeeds { State.apply returned _ }
  claim before State.preview(state, _, _, _, _) {
    last saved_state.Database<State>.state returned saved and identical(saved, state)
  }

  claim before State.apply(_, by, name, asked, _) {
    by == worker and name == building and identical(asked, change)
  }

  // A change is only confirmed once the store has saved it, and the reply is what came of it.
  claim if succeeds and mode is :publish {
    last saved_state.Database<State>.change<Outcome>(_, _, _) returned saved
      and result == protocol.outcome_lines(saved)
  }

  claim if succeeds and mode is :preview {
    last State.preview returned foreseen and result == protocol.outcome_lines(foreseen)
  }

  outcome = in_turn(mode, () => {
    memory.check_reserve(building, change)

    // Shares are checked against the very state that's changed, so that none is given twice.
    shares = memory.shares()
    match mode {
      :preview => {
        state = database.state()
        shares.check(state, worker, building, change)
        state.preview(worker, building, change, Clock.now())
      }
      :publish => database.change(rules.no_caller(), (state, tx) => {
        shares.check(state, worker, building, change)
        state.apply(worker, building, change, tx.now)
      })
    }
  })

  protocol.outcome_lines(outcome)
}

// A change that's published waits its turn, so that its checks count all that were sent before it.
// A preview doesn't wait.
fn in_turn<E>(mode: Mode, work: fn() -> Outcome fails E | error.Error) -> Outcome
    fails E | error.Error {
  match mode {
    :preview => work()
    :publish => turns.run(() => work())
  }
}
