// Setups and helpers that several tests use.
import tasks
import server/scenarios
import ./setup { FocalLength, Holder, Lens, Name, Setup, Width }

pub fn lens(
  name: Name,
  park_um: Int,
  width_um: Width = 10,
  focal_length_um: FocalLength = 100,
) -> Lens {
  Lens { name, focal_length_um, width_um, park_um }
}

// A rail from 0 to 1,000, with a clearance of 5.
pub fn rail(lenses: [Lens]) -> Setup {
  Setup { travel_min_um: 0, travel_max_um: 1000, clearance_um: 5, lenses: copy lenses }
}

// The same rail, with an object 20 wide that parks at 10, and a screen 40 wide that parks at 990.
pub fn lit_rail(lenses: [Lens]) -> Setup {
  Setup {
    ..rail(lenses),
    object: Holder { width_um: 20, park_um: 10 },
    screen: Holder { width_um: 40, park_um: 990 },
  }
}

// Sends text on a new connection and closes its sending side, as a client that sends a file does.
// Returns all that arrives before the server closes the connection.
pub fn send_file(text: [u8]) -> Text {
  :ok(socket) = Net.connect("127.0.0.1", scenarios.port) else panic("the server is listening")
  expect Net.write(socket, text) is :sent
  Net.shutdown(socket)

  var replies = List<u8>()
  loop {
    outcome = tasks.limit_waits(5s, () => Net.read(socket, edit replies, 4096))
    if outcome is :closed { break }
    expect outcome is :ok(_)
  }

  Net.close(socket)
  replies.utf8_lossy()
}
