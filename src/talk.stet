// Handles one connection. A change gets its reply only once it's safely on disk.
import error
import net
import tasks
import server/listener
import server/rules
import ./names
import ./network { Network }
import ./plan { Plan }
import ./refusal { Refusal }
import ./state { database }

const max_line_size = 4_096

pub const options: listener.Options = listener.Options {
  idle_timeout: 10m,
  read_timeout: 1m,
  shutdown_timeout: 4s,
  files_per_connection: 0,
  limits: tasks.Limits { cpu: :per_slice(10s), memory: 128 << 20 },
}

pub fn handle_connection(edit connection: listener.Connection) {
  loop {
    connection.mark_idle()  // A shutdown doesn't wait for a connection that is between requests.
    line = connection.read_line(max_line_size).utf8_lossy()
    reply = respond(edit connection, line) catch e {
      match e {
        // The client may be speaking another protocol, so its later lines mustn't run as commands.
        Refusal(:unknown_command) => return connection.send("ERR unknown-command\n")
        Refusal(reason) => "ERR {reason.words()}\n"
        error.Error(failure) => {
          Log.line("can't save a change: {failure}")
          if failure.had_no_effect() { "ERR not-saved\n" } else { "ERR maybe-saved\n" }
        }
        listener.EndReason(reason) => fail reason
      }
    }

    connection.send(reply)
  }
}

fn respond(edit connection: listener.Connection, line: Str) -> Text {
  ["LOAD", word] = line.words().list() else fail Refusal.unknown_command
  network = read_plan(edit connection)
  building = names.parse(word)
  database.change(rules.no_caller(), (state, _) => state.load(building, network))
  "OK 0\n"
}

// Reads as far as END even if a line is wrong, so that the rest isn't taken for commands.
fn read_plan(edit connection: listener.Connection) -> Network {
  var plan = Plan(), first_fault: Refusal? = none, number = 0
  loop {
    line = connection.read_line(max_line_size).utf8_lossy()
    if line.trim() == "END" { break }
    if first_fault is not none { continue }
    number += 1
    plan.add_line(line) catch reason { first_fault = :on_line(number, reason) }
  }

  if first_fault is some(fault) { fail fault }
  plan.finish()
}

// The listener calls this whenever a connection ends, unless handle_connection returned normally.
pub fn send_goodbye(socket: net.Conn, reason: listener.EndReason) {
  match reason {
    :full => _ = Net.write(socket, "BYE full\n")
    :too_long => _ = Net.write(socket, "BYE too-long\n")
    :idle => _ = Net.write(socket, "BYE idle\n")
    :draining => _ = Net.write(socket, "BYE stopping\n")
    :stopped(_) | :closed | :aborted => {}
  }
}
