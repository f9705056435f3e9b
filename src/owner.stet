// One task owns the bench, and carries out every client's requests in the order that they arrive.
import logging
import server/mailbox
import ./bench { Bench, Refusal }

pub type Request = layout | park | move(lens: Text, target: Int)
pub type Outcome = done | refused(Refusal) | unknown_lens

// `bench` is a copy from just after the request, and all that a reply shows has to come from it.
pub data Answer { outcome: Outcome, bench: Bench }

pub shared port Requests = mailbox.Mailbox<Request, Answer>

// Runs until it's canceled.
pub fn serve(take start: Bench) {
  var bench = start
  mailbox.serve(Requests, request => {
    outcome = carry_out(edit bench, request)
    Answer { outcome, bench }
  })
}

fn carry_out(edit bench: Bench, request: Request) -> Outcome {
  claim never panics  // A panic in the owner would end the server for everyone.

  // Only parking, or a move that's reported as done, changes anything.
  claim if request is :layout or result is not :done { bench == old bench }
  claim bench.setup == (old bench).setup

  claim match request {
    :layout => result is :done
    :park => result is :done and bench.positions == bench.setup.lenses.map(lens => lens.park_um)
    :move(name, target) => match result {
      :unknown_lens => bench.find(name) is none
      :done => bench.find(name) is some(index) and (old bench).is_right_verdict(index, target, none)
      :refused(refusal) =>
        bench.find(name) is some(index) and (old bench).is_right_verdict(index, target, refusal)
    }
  }

  // A move that's done puts the lens of that name at the target, and leaves the others alone.
  claim if request is :move(name, target) and result is :done {
    every i, lens in bench.setup.lenses {
      bench.positions[i] == if lens.name == name { target } else { (old bench).positions[i] }
    }
  }

  match request {
    :layout => :done
    :park => {
      bench.park()
      :done
    }
    :move(name, target) => {
      index = bench.find(name) else return :unknown_lens
      refusal = bench.move(index, target) else return :done
      log_refusal(bench, name, target, refusal)
      :refused(refusal)
    }
  }
}

fn log_refusal(bench: Bench, name: Str, target: Int, refusal: Refusal) {
  cause: (LogLine, LogLine) = match refusal {
    :blocked_by(blocker) => ("blocked_by", "{bench.setup.lenses[blocker].name}")
    :outside_travel =>
      ("outside_travel", "{bench.setup.travel_min_um}..{bench.setup.travel_max_um}")
  }

  logging.info("move refused", [("lens", "{name}"), ("target_um", "{target}"), cause])
}
