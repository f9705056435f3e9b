// One task owns the bench, and carries out every client's requests in the order that they arrive.
import logging
import server/mailbox
import ./bench { Bench, Refusal }
import ./optics { Image }
import ./setup { Setup }

pub type Request = layout | park | park_one(name: Text) | focus | move(name: Text, target: Int)

// A refusal's `target` is none only for a focus on an image that's too far off for 64 bits.
pub type Outcome =
  | done
  | refused(refusal: Refusal, target: Int?)
  | no_real_image(UnrealImage)
  | unknown_carriage
  | no_screen

pub type UnrealImage = infinity | virtual

// `bench` is a copy from just after the request, and all that a reply shows has to come from it.
// No other module can make or change an Answer.
pub type Answer { pub readonly outcome: Outcome, pub readonly bench: Bench }
  claim if @outcome is :refused(:blocked_by(blocker), _) { 0 <= blocker < @bench.positions.size }

pub shared port Requests = mailbox.Mailbox<Request, Answer>

// Runs until it's canceled.
pub fn serve(take start: Bench) {
  // The requests take turns: each finds the bench that the previous answer showed.
  claim before answer(found, _) {
    if answer called {
      last answer returned previous and found == previous.bench
    } else {
      found == start
    }
  }

  var bench = start
  mailbox.serve(Requests, request => {
    claim never panics  // A panic in the owner would end the server for everyone.
    claim is_right_answer(old bench, request, result) and result.bench == bench

    answer(edit bench, request)
  })
}

// Whether `answer` has the outcome and the bench that `request` leads to, starting from `before`.
spec fn is_right_answer(before: Bench, request: Request, answer: Answer) -> Bool {
  after = answer.bench
  after.setup == before.setup and match request {
    :layout => answer.outcome is :done and after == before
    :park => answer.outcome is :done and after.positions == before.setup.parked_positions()
    :park_one(name) => match before.find(name) {
      none => answer.outcome is :unknown_carriage and after == before
      some(index) => is_right_move(before, index, before.setup.carriage(index).park_um, answer)
    }
    :focus => is_right_focus(before, answer)
    :move(name, target) => match before.find(name) {
      none => answer.outcome is :unknown_carriage and after == before
      some(index) => is_right_move(before, index, target, answer)
    }
  }
}

// Whether `answer` is what the rules say about sending carriage `index` to `target`.
spec fn is_right_move(before: Bench, index: Int, target: Int, answer: Answer) -> Bool {
  match answer.outcome {
    :refused(refusal, _) =>
      before.is_right_verdict(index, target, refusal) and answer.bench == before
    :done => before.is_right_verdict(index, target, none)
      and every i, position in answer.bench.positions {
        position == if i == index { target } else { before.positions[i] }
      }
    :no_real_image(_) | :unknown_carriage | :no_screen => false
  }
}

// Whether `answer` is what the rules say about a focus, however far off the image is.
spec fn is_right_focus(before: Bench, answer: Answer) -> Bool {
  (object, screen) = (before.positions[0], before.positions.size - 1)
  if before.setup.screen is none {
    return answer.outcome is :no_screen and answer.bench == before
  }

  if optics.leaves_parallel(object, before.train()) {
    return answer.outcome is :no_real_image(:infinity) and answer.bench == before
  }

  any image: Image {
    optics.is_object_image(object, before.train(), image)
      and if image.is_real {
        is_right_move(before, screen, image.position.value(), answer)
      } else {
        answer.outcome is :no_real_image(:virtual) and answer.bench == before
      }
  }
}

fn answer(edit bench: Bench, request: Request) -> Answer {
  outcome = carry_out(edit bench, request)
  log_if_refused(bench.setup, request, outcome)
  Answer { outcome, bench }
}

fn carry_out(edit bench: Bench, request: Request) -> Outcome {
  match request {
    :layout => :done
    :park => {
      bench.park()
      :done
    }
    :park_one(name) => park_one(edit bench, name)
    :focus => focus(edit bench)
    :move(name, target) => {
      index = bench.find(name) else return :unknown_carriage
      move(edit bench, index, target)
    }
  }
}

// The other carriages stay put, so one may be in the way, as it may for any move.
fn park_one(edit bench: Bench, name: Str) -> Outcome {
  spec before = old bench

  // Whatever the outcome, a student's park never disturbs a carriage that they didn't name.
  claim bench.positions.size == before.positions.size
  claim every i, position in before.positions {
    if before.setup.carriage(i).name != name { bench.positions[i] == position }
  }

  // A carriage that's already parked gets `ok`, and only another carriage can cause a refusal.
  claim every i, position in before.positions {
    carriage = before.setup.carriage(i)
    if carriage.name == name and position == carriage.park_um { result is :done }
  }

  claim result is not :refused(:outside_travel, _)

  index = bench.find(name) else return :unknown_carriage
  move(edit bench, index, bench.setup.carriage(index).park_um)
}

fn focus(edit bench: Bench) -> Outcome {
  claim is_right_focus(old bench, Answer { outcome: result, bench })

  // Whatever the image, a student's focus never disturbs the lenses or the object.
  claim bench.train() == (old bench).train()
  claim bench.object_position() == (old bench).object_position()

  screen = bench.screen_index() else return :no_screen
  object = bench.object_position() else panic("a bench with a screen has an object")
  image = optics.object_image(object, bench.train()) else return :no_real_image(:infinity)
  if not image.is_real { return :no_real_image(:virtual) }

  // A real image is never behind the last lens. So one that's beyond 64 bits is past the screen and
  // the end of the rail, with nothing in the way.
  target = image.position.to_int() else return :refused(:outside_travel, none)
  move(edit bench, screen, target)
}

fn move(edit bench: Bench, index: Int, target: Int) -> Outcome {
  require 0 <= index < bench.positions.size

  refusal = bench.move(index, target) else return :done
  :refused(refusal, target)
}

// The line gives any carriage that the student named, then any target, and then the cause.
fn log_if_refused(setup: Setup, request: Request, outcome: Outcome) {
  cause: (LogLine, LogLine) = match outcome {
    :done | :unknown_carriage | :no_screen => return
    :refused(:blocked_by(blocker), _) => ("blocked_by", "{setup.carriage(blocker).name}")
    :refused(:outside_travel, _) =>
      ("outside_travel", "{setup.travel_min_um}..{setup.travel_max_um}")
    :no_real_image(:infinity) => ("no_real_image", "infinity")
    :no_real_image(:virtual) => ("no_real_image", "virtual")
  }

  var fields = List<(LogLine, LogLine)>()
  fields.reserve(3)
  if request is :move(name, _) | :park_one(name) { fields.push(("lens", "{name}")) }
  if outcome is :refused(_, some(target)) { fields.push(("target_um", "{target}")) }
  fields.push(cause)
  message: LogLine = match request {
    :move(_, _) => "move refused"
    :park_one(_) => "park refused"
    :focus => "focus refused"
    :layout | :park => panic("these are never refused")  // The claims in `serve` prove it.
  }

  logging.info(message, fields)
}
