// Limits how far a client's requests can run ahead of the broker. The listener reads all that has
// arrived, up to 64 KB, and keeps it for as long as the client is stalled. A crowd of devices could
// fill a plumber's memory that way, so the rest of their requests wait at their own end.
import net { Net }
import sockets { Sockets }

const guest_bytes = 2 << 10
const worker_bytes = 128 << 10  // so that a large plan arrives quickly

// Each connection inherits the limit. It's too late to lower it once the client has connected.
pub fn listen(address: net.Address) -> net.Conn {
  match Net.listen_as(address.host, address.port, :for_requests) {
    :ok(socket) => {
      set_limit(socket, guest_bytes)
      socket
    }
    :failed(reason) => fail reason.error(address.host, address.port)
  }
}

pub fn widen_for_worker(socket: net.Conn) { set_limit(socket, worker_bytes) }

fn set_limit(socket: net.Conn, bytes: Int) {
  if Sockets.set_option(socket, :receive_buffer, :number(bytes)) is :failed(reason) {
    Log.line("can't set the size of a socket's buffer: {reason}")
  }
}
