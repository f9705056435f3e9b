// Handles one connection: it reads each request, passes it to the bench's owner, and sends the
// reply.
import net
import server/listener { Connection }
import server/mailbox
import ./owner { Answer, Request, Requests }
import ./protocol

const max_line_size = 256

pub const options: listener.Options = listener.Options {
  // A student may spend much of a lab session between two moves.
  idle_timeout: 4h,
  read_timeout: 60s,
  evict_when_full: :any_idle,
  // This applies once three quarters of the places are taken, so that one machine can't fill the
  // server. A class that shares an address gets more than 8 only until then.
  max_per_address: 8,
  // This is ample to answer the commands that have arrived, and keeps a student who has stopped
  // reading from holding up a restart for any longer.
  shutdown_timeout: 4s,
  // The listener works out how many places there are from these two. A connection opens no file
  // besides its socket. One that floods the largest bench and reads nothing holds about 113 KB,
  // mostly in unsent replies. With a lower figure, memory could run out before the places did.
  files_per_connection: 0,
  memory_per_connection: 128 << 10,
}

pub fn handle_connection(edit connection: Connection) {
  // Each line that isn't blank is carried out once, and gets one reply, before the next is read.
  claim before Connection.read_line {
    mailbox.call.calls.size == lines_read() and Connection.send.calls.size == lines_read()
  }

  // The owner is only asked for what the latest line says.
  claim before mailbox.call<Request, Answer>(_, request, _) {
    mailbox.call.calls.size == lines_read() - 1
      and last Connection.read_line returned line
      and protocol.is_line_for(request, line)
  }

  // All that's sent is the reply for the owner's answer to that line, or the refusal of a bad or
  // unfinished one.
  claim before Connection.send(_, bytes) {
    if bytes == "error bad-command\n" {
      is_last_line_bad()
    } else if bytes == "error unfinished-line\n" {
      is_line_unfinished()
    } else {
      mailbox.call.calls.size == lines_read()
        and last mailbox.call<Request, Answer> returned answer
        and bytes.ends_with("\n")
        and protocol.is_reply_for(answer, bytes[..bytes.size - 1])
    }
  }

  // No line gets a second reply, even as the connection ends.
  claim before Connection.send { Connection.send.calls.size == replies_due() - 1 }

  // A student who closes their sending side partway through a line is told, and nobody else is.
  claim is_line_unfinished() == Connection.send(bytes: "error unfinished-line\n") called

  // It only hangs up once it has refused a bad or unfinished line, or when the listener or the
  // mailbox fails.
  claim if succeeds {
    (is_last_line_bad() or is_line_unfinished()) and Connection.send.calls.size == replies_due()
  }

  claim if fails {
    Connection.read_line failed or Connection.send failed or mailbox.call failed
  }

  claim never uses network except [Connection.read_line, Connection.send, Connection.mark_idle]
  claim never uses Requests.close  // That would cut off every student.

  loop {
    invariant mailbox.call.calls.size == lines_read()
    invariant Connection.send.calls.size == lines_read()

    connection.mark_idle()  // A shutdown doesn't wait for a connection that is between requests.
    line = connection.read_line(max_line_size) catch :closed {
      // What's left may have been cut short, so it's never carried out. An HTTP request also ends
      // here, but the listener leaves nothing of it.
      if connection.buffered().trim().is_empty() { fail listener.EndReason.closed }
      return connection.send("error unfinished-line\n")
    }

    if line.trim().is_empty() { continue }

    // A bad line closes the connection, since the client may be speaking some other protocol.
    request = protocol.parse_request(line) else return connection.send("error bad-command\n")

    // This fails only as the server stops. The request may have been carried out, so no reply fits.
    answer = mailbox.call(Requests, request) catch _ { fail listener.EndReason.aborted }
    connection.send("{protocol.format_reply(answer)}\n")
  }
}

// How many lines have been read so far, apart from blank ones.
spec fn lines_read() -> Int {
  Connection.read_line.calls.count(call => call.result is some(line) and not line.trim().is_empty())
}

// How many replies handle_connection owes so far: one for each line that was read, and one if the
// student closed their sending side partway through another. A line that ends in any other way,
// such as by being too long, is left to send_goodbye.
spec fn replies_due() -> Int {
  lines_read() + if is_line_unfinished() { 1 } else { 0 }
}

spec fn is_last_line_bad() -> Bool {
  last Connection.read_line returned line
    and every request: Request { not protocol.is_line_for(request, line) }
}

// Whether the input has ended with something after its last newline, apart from blanks.
spec fn is_line_unfinished() -> Bool {
  any Connection.read_line(connection, _) failed reason {
    reason is :closed and not connection.buffered().trim().is_empty()
  }
}

// The listener calls this whenever a connection ends, unless handle_connection returned normally.
pub fn send_goodbye(socket: net.Conn, reason: listener.EndReason) {
  match reason {
    :full => _ = Net.write(socket, "error server-full\n")
    :too_long => _ = Net.write(socket, "error line-too-long\n")
    :draining | :idle | :stopped(_) | :closed | :aborted => {}
  }
}
