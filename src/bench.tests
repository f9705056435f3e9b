import ./samples { lens, lit_rail, rail }

test "a new bench has every lens parked" {
  expect Bench.new(rail([lens("a", 0), lens("b", 16), lens("c", 1000)])).positions == [0, 16, 1000]
}

test "two lenses can't share a name" {
  expect Bench.new(rail([lens("a", 0), lens("b", 100), lens("a", 200)])) fails :repeated_name("a")
}

test "a lens can't park outside the travel limits" {
  expect Bench.new(rail([lens("a", each(-1, 1001))])) fails :parked_outside_travel(:lens("a"))
}

test "lenses can't park out of order, or within the clearance" {
  lenses = [lens("a", 100), lens("b", each(0, 100, 115))]
  expect Bench.new(rail(lenses)) fails :parked_too_close(culprit: :lens("b"), neighbour: "a")
}

test "a setup's error names the lenses at fault, wherever they are on the rail" {
  lenses = [lens("a", 100), lens("b", 200), lens("c", 300), lens("d", 400)]
  at = each(1..4)
  (lower, name) = (lenses[at - 1], lenses[at].name)
  (faulty, error) = each(
    (lens(name, lower.park_um + 15), SetupError.parked_too_close(:lens(name), lower.name)),
    (lens(name, 1001), SetupError.parked_outside_travel(:lens(name))),
    (lens(lower.name, lenses[at].park_um), SetupError.repeated_name(lower.name)),
  )
  var setup = rail(lenses)
  setup.lenses[at] = faulty
  expect Bench.new(setup) fails e and e == error
}

fn three_lenses() -> Bench {
  Bench.new(rail([lens("a", 100), lens("b", 200, 30), lens("c", 300)]))
}

test "a lens moves anywhere in the open span between its neighbours" {
  var bench = three_lenses()
  target = each(126, 200, 274)
  expect bench.move(1, target) is none
  expect bench.positions == [100, target, 300]
}

test "a move against or through a neighbour is refused, even if there's room beyond it" {
  var bench = three_lenses()
  expect bench.move(1, each(125, 100, 20, Int.min_value())) == :blocked_by(0)
  expect bench.move(1, each(275, 300, 900, Int.max_value())) == :blocked_by(2)
  expect bench.positions == [100, 200, 300]
}

test "a move through two lenses is blocked by the nearer one" {
  var bench = three_lenses()
  expect bench.move(0, 900) == :blocked_by(1)
  expect bench.move(2, 0) == :blocked_by(1)
}

test "a lens can reach the travel limits, but not pass them" {
  var bench = three_lenses()
  expect bench.move(0, -1) == :outside_travel
  expect bench.move(2, 1001) == :outside_travel
  expect bench.move(0, 0) is none
  expect bench.move(2, 1000) is none
  expect bench.positions == [0, 200, 1000]
}

test "half of an odd width isn't rounded" {
  var one_odd = Bench.new(rail([lens("a", 100, 11), lens("b", 200, 10)]))
  expect one_odd.move(1, 115) == :blocked_by(0)  // a gap of 4.5
  expect one_odd.move(1, 116) is none

  var both_odd = Bench.new(rail([lens("a", 100, 11), lens("b", 200, 11)]))
  expect both_odd.move(1, 116) == :blocked_by(0)  // a gap of exactly 5
  expect both_odd.move(1, 117) is none
}

test "with no clearance, carriages still can't touch" {
  var bench = Bench.new(Setup { ..rail([lens("a", 100), lens("b", 200)]), clearance_um: 0 })
  expect bench.move(1, 110) == :blocked_by(0)
  expect bench.move(1, 111) is none
}

test "parking works even when a lens is in another's parking place" {
  var bench = three_lenses()
  expect bench.move(2, 900) is none
  expect bench.move(1, 800) is none
  expect bench.move(0, 300) is none
  bench.park()
  expect bench.positions == [100, 200, 300]
}

fn lit_bench() -> Bench { Bench.new(lit_rail([lens("a", 100), lens("b", 200)])) }

test "the object comes before the lenses and the screen after, and neither is in the train" {
  bench = lit_bench()
  expect bench.positions == [10, 100, 200, 990]
  expect ["object", "a", "b", "screen"].filter_map(name => bench.find(name)) == [0, 1, 2, 3]
  expect bench.train().map(thin_lens => thin_lens.position) == [100, 200]
}

test "the object and the screen block a lens, and are blocked by one, at their own widths" {
  (index, nearest, too_near, blocker) =
    each((0, 79, 80, 1), (1, 31, 30, 0), (2, 959, 960, 3), (3, 231, 230, 2))
  var bench = lit_bench()
  expect bench.move(index, too_near) == :blocked_by(blocker)
  expect bench.move(index, nearest) is none
  expect bench.positions[index] == nearest
  bench.park()
  expect bench == lit_bench()
}

test "the object and the screen can reach the travel limits, but not pass them" {
  var bench = lit_bench()
  expect bench.move(0, -1) == :outside_travel
  expect bench.move(3, 1001) == :outside_travel
  expect bench.move(0, 0) is none
  expect bench.move(3, 1000) is none
  expect bench.positions == [0, 100, 200, 1000]
}
