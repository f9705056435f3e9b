// `layout` and `move`, as a student sees them. ../bench.tests has the edges of the rules for
// moving.
import server/scenarios { checkpoint }
import ../samples { lens, lit_rail, rail }
import ../setup { Setup }
import ./benches { parked_reply, telescope }
import ./lab { send, with_server }

test "the lenses start parked" with scenarios {
  with_server(telescope(), () => { expect send("ann", "layout\n") == parked_reply })
}

test "one student's move is seen by another" with scenarios {
  with_server(telescope(), () => {
    expect send("ann", "move b 300\n") == "ok | a=100 b=300 | image 333\n"
    expect send("bob", "layout\n") == "ok | a=100 b=300 | image 333\n"
  })
}

test "a refused move says why, is logged, and moves nothing" with scenarios {
  with_server(telescope(), () => {
    since = checkpoint()
    expect send("ann", "move a 500\n") == "refused blocked-by b | a=100 b=200 | image 240\n"
    expect send("ann", "move b 115\n") == "refused blocked-by a | a=100 b=200 | image 240\n"
    expect send("ann", "move a -1\n") == "refused outside-travel 0 1000 | a=100 b=200 | image 240\n"
    expect send("ann", "move a 100\n") == parked_reply
    expect since.log_lines() == [
      `info: move refused lens="a" target_um=500 blocked_by="b"`,
      `info: move refused lens="b" target_um=115 blocked_by="a"`,
      `info: move refused lens="a" target_um=-1 outside_travel=0..1000`,
    ]
  })
}

test "a rail may lie wholly below zero" with scenarios {
  lenses = [lens("a", -900, focal_length_um: 150), lens("b", -805, focal_length_um: 55)]
  with_server(Setup { ..rail(lenses), travel_min_um: -1000, travel_max_um: -100 }, () => {
    parked = "a=-900 b=-805 | image -778\n"  // -777.5
    expect send("ann", "layout\n") == "ok | {parked}"
    for command in ["move a -1001", "move b -99", "move b 0", "move b 100"] {
      expect send("ann", "{command}\n") == "refused outside-travel -1000 -100 | {parked}"
    }

    expect send("ann", "move a -820\n") == "refused blocked-by b | {parked}"
    expect send("ann", "move b -885\n") == "refused blocked-by a | {parked}"
    expect send("ann", "move b -884\n") == "ok | a=-900 b=-884 | image -845\n"
    expect send("ann", "move b -695\n") == "ok | a=-900 b=-695 | image infinity\n"
    expect send("ann", "move a -1000\n") == "ok | a=-1000 b=-695 | image -610\n"
    expect send("ann", "move b -100\n") == "ok | a=-1000 b=-100 | image -41\n"
    expect send("ann", "park\n") == "ok | {parked}"
  })
}

test "the object and the screen are moved, refused and logged as a lens is" with scenarios {
  with_server(lit_rail(telescope().lenses), () => {
    since = checkpoint()
    parked = "object=10 a=100 b=200 screen=990 | image 240 | object-image 264 real inverted 0.400\n"
    expect send("ann", "move object 500\n") == "refused blocked-by a | {parked}"
    expect send("ann", "move b 960\n") == "refused blocked-by screen | {parked}"
    expect send("ann", "move screen 1001\n") == "refused outside-travel 0 1000 | {parked}"
    expect send("ann", "move screen 300\n") == "ok | {parked.replace("990", "300")}"
    expect send("bob", "move object 50\n")
      == "ok | object=50 a=100 b=200 screen=300 | image 240 | object-image 273 real inverted 0.545\n"
    expect send("ann", "park\n") == "ok | {parked}"
    expect since.log_lines() == [
      `info: move refused lens="object" target_um=500 blocked_by="a"`,
      `info: move refused lens="b" target_um=960 blocked_by="screen"`,
      `info: move refused lens="screen" target_um=1001 outside_travel=0..1000`,
    ]
  })
}
