// Handles one connection: its requests, who has signed in on it, and the notices that it's sent.
import error
import net
import tasks
import server/listener
import server/saved_state
import ./changes
import ./guests { Guests, Place }
import ./intake
import ./memory
import ./names
import ./plan { CheckedPlan, Plan }
import ./protocol
import ./refusal { Refusal }
import ./roster { Roster, Worker }
import ./state { State, database }
import ./subscriptions { Address, Subscriptions }

const max_line_size = 4_096

pub const options: listener.Options = listener.Options {
  idle_timeout: 10m,
  read_timeout: 1m,
  shutdown_timeout: 4s,
  files_per_connection: 0,
  queues_new_callers: false,  // or a long change would wait behind every device that floods us
  memory_per_connection: memory.bytes_per_connection,
  limits: tasks.Limits { cpu: :per_slice(10s), memory: 128 << 20 },
}

type Session { worker: Worker? = none, subscriptions: Subscriptions = Subscriptions() }

pub fn handle_connection(edit connection: listener.Connection, workers: Roster) {
  var session = Session {}, place: Place? = none
  loop {
    line = session.next_request(edit connection).utf8_lossy()
    reply = protocol.reply(session.respond(edit connection, workers, line)) catch e {
      match e {
        Refusal(reason) => {
          refusal = "ERR {reason.words()}\n"
          if reason.ends_connection() { return connection.send(refusal) }
          refusal
        }
        error.Error(failure) => {
          Log.line("can't save a change: {failure}")
          if failure.had_no_effect() { "ERR not-saved\n" } else { "ERR maybe-saved\n" }
        }
        listener.EndReason(reason) => fail reason
      }
    }

    // The listener can't evict a client after its first request, so it needs a token or a place.
    if session.worker is none and place is none {
      place = Guests.admit() else fail listener.EndReason.full
    }

    connection.send(reply)
    connection.flush()  // or replies would pile up in memory for a client that doesn't read them
  }
}

// Sends notices until a request arrives. So a notice never comes in the middle of a reply.
fn Session.next_request(edit self, edit connection: listener.Connection) -> List<u8> {
  // It sends nothing but news, and all of that before each wait.
  claim never uses listener.Connection.send except [send_news]
  claim before listener.Connection.read_line_or(_, _, _, _) {
    send_news.calls.size == listener.Connection.read_line_or.calls.size + 1
      and send_news never failed
  }

  claim identical(@worker, old @worker)

  loop {
    send_news(edit connection, edit @subscriptions)
    watch = database.watch(state => @subscriptions.has_news(state)) catch e {
      Log.line("can't watch for notices: {e}")
      fail listener.EndReason.aborted
    }

    connection.mark_idle()  // A shutdown doesn't wait for a connection that is between requests.
    return connection.read_line_or(max_line_size, watch.key, () => watch.is_due()) else continue
  }
}

fn send_news(edit connection: listener.Connection, edit subscriptions: Subscriptions) {
  // Each subscription's news is sent once, and nothing else is sent.
  claim never uses listener.Connection.send except [send_news_of]
  claim before send_news_of(_, _, number) { number == send_news_of.calls.size }
  claim if succeeds {
    send_news_of.calls.size == (old subscriptions).size() and send_news_of never failed
  }

  for number in 0..subscriptions.size() {
    send_news_of(edit connection, edit subscriptions, number)
  }
}

fn send_news_of(
  edit connection: listener.Connection,
  edit subscriptions: Subscriptions,
  number: Int,
) {
  require 0 <= number < subscriptions.size()
  claim subscriptions.has_same_addresses(old subscriptions)

  // The news is that subscription's, and is taken from what has been saved.
  claim before Subscriptions.take_news(_, state, taken) {
    taken == number
      and last saved_state.Database<State>.state returned saved
      and identical(saved, state)
  }

  // Each of its notices is sent, in order, and nothing else is.
  claim Subscriptions.take_news.calls.size <= 1
  claim before listener.Connection.send(_, bytes) {
    last Subscriptions.take_news returned news
      and news.get(listener.Connection.send.calls.size) is some(notice)
      and bytes
        == "{protocol.notice_line((old subscriptions).address(number).building, notice)}\n".bytes
  }

  claim if succeeds {
    last Subscriptions.take_news returned news and listener.Connection.send.calls.size == news.size
  }

  news = subscriptions.take_news(database.state(), number)
  for notice in news {
    connection.send("{protocol.notice_line(subscriptions.address(number).building, notice)}\n")
    connection.flush()  // or they'd pile up in memory behind a request that's waiting
  }
}

// Returns the lines that follow "OK".
fn Session.respond(
  edit self,
  edit connection: listener.Connection,
  workers: Roster,
  line: Str,
) -> List<Text> {
  // A request is carried out for whoever has signed in, and only a token changes who that is.
  claim before changes.run(_, worker, _, _) { old @worker == some(worker) }
  claim @worker == old @worker or (last Roster.sign_in returned worker and @worker == some(worker))

  // What's run is what was asked for, so a preview is never published. Its result is the reply.
  claim before changes.run(mode, _, building, change) {
    last protocol.parse(line) returned request and match request {
      :change(asked_mode, name, asked) =>
        mode == asked_mode and building == name and identical(change, asked)
      :load(asked_mode, name) => mode == asked_mode
        and last names.parse(name) returned parsed
        and building == parsed
        and last read_plan returned plan
        and identical(change, :load(plan))
      else => false
    }
  }

  claim if succeeds {
    after protocol.parse(_) returned :change(_, _, _) | :load(_, _) {
      last changes.run returned lines and result == lines
    }
  }

  // No request ends a subscription, and only subscribing alters what a device has heard.
  claim Subscriptions.add called or identical(@subscriptions, old @subscriptions)
  claim every address: Address {
    if (old @subscriptions).listens_to(address) { @subscriptions.listens_to(address) }
  }

  // The reply to a subscription is its notices, which come from what has been saved.
  claim before Subscriptions.add(_, state, _) {
    last saved_state.Database<State>.state returned saved and identical(saved, state)
  }

  claim if succeeds {
    every Subscriptions.add(_, _, address) returned status {
      result == status.map(notice => protocol.notice_line(address.building, notice))
    }
  }

  match protocol.parse(line) {
    :ping => []
    :subscribe(address) => {
      status = @subscriptions.add(database.state(), address)

      // A device may only listen. TCP keepalive drops a dead one.
      connection.idle_timeout = forever
      status.map(notice => protocol.notice_line(address.building, notice))
    }
    :sign_in(token) => {
      @worker = workers.sign_in(connection.socket, token)
      intake.widen_for_worker(connection.socket)
      []
    }
    :load(mode, building) => {
      worker = @signed_in()
      worker.check_may_load()  // State.apply checks too, but this saves reading the plan.
      plan = read_plan(edit connection)
      name = names.parse(building)
      changes.run(mode, worker, name, :load(plan))
    }
    :change(mode, building, change) => {
      worker = @signed_in()
      changes.run(mode, worker, building, change)
    }
    :list_repairs(building) => {
      _ = @signed_in()
      database.state().building(building).repairs.map(protocol.repair_line)
    }
    :list_bookings(building) => {
      _ = @signed_in()
      diary = database.state().building(building).diary()
      diary.map(((name, booking)) => protocol.booking_line(name, booking))
    }
  }
}

fn Session.signed_in(self) -> Worker { @worker else fail Refusal.denied }

// Reads as far as END even if a line is wrong, so that the rest isn't taken for commands.
fn read_plan(edit connection: listener.Connection) -> CheckedPlan {
  var plan = Plan(), first_fault: Refusal? = none, number = 0
  loop {
    line = connection.read_line(max_line_size).utf8_lossy()
    if line.trim() == "END" { break }
    if first_fault is not none { continue }
    number += 1
    plan.add_line(line) catch reason { first_fault = :on_line(number, reason) }
  }

  if first_fault is some(fault) { fail fault }
  plan.finish()
}

// The listener calls this whenever a connection ends, unless handle_connection returned normally.
pub fn send_goodbye(socket: net.Conn, reason: listener.EndReason) {
  match reason {
    :full => _ = Net.write(socket, "BYE full\n")
    :too_long => _ = Net.write(socket, "BYE too-long\n")
    :idle => _ = Net.write(socket, "BYE idle\n")
    :draining => _ = Net.write(socket, "BYE stopping\n")
    :stopped(_) | :closed | :aborted => {}
  }
}
