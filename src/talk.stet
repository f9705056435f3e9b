// Handles one connection: it reads each request, passes it to the bench's owner, and sends the
// reply.
import net
import server/listener
import server/mailbox
import ./owner { Requests }
import ./protocol

const max_line_size = 256

pub const options: listener.Options = listener.Options {
  // A student may spend much of a lab session between two moves.
  idle_timeout: 4h,
  read_timeout: 60s,
  evict_when_full: :any_idle,
  shutdown_timeout: 4s,
  files_per_connection: 0,
  memory_per_connection: 128 << 10,
}

pub fn handle_connection(edit connection: listener.Connection) {
  loop {
    connection.mark_idle()  // A shutdown doesn't wait for a connection that is between requests.
    line = connection.read_line(max_line_size)
    if line.trim().is_empty() { continue }

    // A bad line closes the connection, since the client may be speaking some other protocol.
    request = protocol.parse_request(line) else return connection.send("error bad-command\n")

    // This fails only as the server stops. The request may have been carried out, so no reply fits.
    answer = mailbox.call(Requests, request) catch _ { fail listener.EndReason.aborted }
    connection.send("{protocol.format_reply(answer)}\n")
  }
}

// The listener calls this whenever a connection ends, unless handle_connection returned normally.
pub fn send_goodbye(socket: net.Conn, reason: listener.EndReason) {
  match reason {
    :full => _ = Net.write(socket, "error server-full\n")
    :too_long => _ = Net.write(socket, "error line-too-long\n")
    :draining | :idle | :stopped(_) | :closed | :aborted => {}
  }
}
