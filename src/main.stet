// water-notices --listen HOST:PORT [--data DIR]
//
// Tells tenants when a repair cuts off their water, and when it's back. README.md has the protocol.
// STAFF_TOKENS and PLUMBER_TOKENS each hold name:token pairs, with commas between them.
import cli
import net { Net }
import runtime
import semaphore
import serving
import sockets { Sockets }
import system
import server/listener
import server/saved_state
import ./building
import ./changes
import ./guests { Guests, Places }
import ./intake
import ./memory { Budget, Memory }
import ./overruns
import ./roster { Roster }
import ./state { database }
import ./subscriptions
import ./talk
import ./turns { Turns }

// News that was taken anywhere else would count as heard, and might never be sent.
claim never uses subscriptions.Subscriptions.take_news except [talk.send_news_of]

// Nothing writes to the store but a signed-in worker's request, and an overrun.
claim never uses saved_state.Database.change except [changes.run, overruns.watch]
claim never uses changes.run except [talk.Session.respond]

// No change gets round State.apply's claims about who may do what.
claim never uses building.Building.new except [state.State.apply]
claim never uses building.Building.replace_network except [state.State.apply]
claim never uses building.Building.act except [state.State.apply]
claim never uses building.Building.arrange except [state.State.apply]

data Options is cli.Cli {
  listen: net.Address,  // where clients connect
  data: cli.File?,      // the folder that holds all that's saved (data by default)
}

fn serve(address: net.Address, workers: Roster) {
  _serving = serving.begin()
  socket = intake.listen(address)
  bound = Sockets.local_address(socket)?.endpoint() else panic("a TCP listener has a port")
  Console.line("listening on {address.line_with_port(bound.port)}")
  listener.serve_on(
    socket,
    talk.options,
    () => Net.accept(socket),
    connection => talk.handle_connection(edit connection, workers),
    talk.send_goodbye,
    background: overruns.watch,
  )
}

// The exit code is 2 for a bad setting, 3 if the data is in use, 4 if it's damaged, and 1 for any
// other failure.
fn main() {
  system.private_file_modes()  // so that this machine's other users can't read what it saves
  options = cli.read<Options>("water-notices")
  workers = roster.from_env()
  data: Path = options.data?.path() else "data"
  places = Places(talk.options.effective_max_connections(), runtime.read(:memory_limit))
  with saved_state.Store = database.open_in(data),
      Guests = places,
      Memory = Budget { worker_count: workers.size },
      Turns = semaphore.Semaphore(1) {
    database.upkeep().run(() => serve(options.listen, workers))
  }
}
