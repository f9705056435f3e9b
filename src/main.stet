// bench-server --listen HOST:PORT --bench FILE
//
// Lets several students move the lenses on one optical bench. README.md describes the protocol.
import cli
import net
import settings
import tasks
import server/config
import server/listener
import server/mailbox
import ./bench { Bench }
import ./owner { Requests }
import ./setup { Setup }
import ./talk

data Options is cli.Cli {
  listen: net.Address,  // where students connect
  bench: cli.File,      // the JSON file that describes the rail and its lenses
}

// The exit code is 2 for a bad option or bench file, and 1 for any other failure.
fn main() {
  options = cli.read<Options>("bench-server")
  address = options.listen
  parked = Bench.new(settings.json_file<Setup>(options.bench.path())) catch bench.SetupError(e) {
    fail config.exit_error(2, "the bench file is wrong: {e}")
  }

  with Requests = mailbox.new() {
    has_listened = listener.serve(
      address.host,
      address.port,
      talk.options,
      port => Console.line("listening on {address.line_with_port(port)}"),
      connection => talk.handle_connection(edit connection),
      talk.send_goodbye,
      background: () => owner.serve(parked),
    )
    if not has_listened { tasks.quit(1) }
  }
}
