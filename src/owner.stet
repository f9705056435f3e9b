// One task owns the bench, and carries out every client's requests in the order that they arrive.
import logging
import server/mailbox
import ./bench { Bench, Refusal }

pub type Request = layout | park | move(name: Text, target: Int)
pub type Outcome = done | refused(Refusal) | unknown_lens

// `bench` is a copy from just after the request, and all that a reply shows has to come from it.
// No other module can make or change an Answer.
pub type Answer { pub readonly outcome: Outcome, pub readonly bench: Bench }
  claim if @outcome is :refused(:blocked_by(blocker)) { 0 <= blocker < @bench.positions.size }

pub shared port Requests = mailbox.Mailbox<Request, Answer>

// Runs until it's canceled.
pub fn serve(take start: Bench) {
  // The requests take turns: each finds the bench that the previous answer showed.
  claim before answer(found, _) {
    if answer called {
      last answer returned previous and found == previous.bench
    } else {
      found == start
    }
  }

  var bench = start
  mailbox.serve(Requests, request => {
    claim never panics  // A panic in the owner would end the server for everyone.
    claim is_right_answer(old bench, request, result) and result.bench == bench

    answer(edit bench, request)
  })
}

// Whether `answer` has the outcome and the bench that `request` leads to, starting from `before`.
spec fn is_right_answer(before: Bench, request: Request, answer: Answer) -> Bool {
  after = answer.bench
  after.setup == before.setup and match request {
    :layout => answer.outcome is :done and after == before
    :park => answer.outcome is :done and after.positions == before.setup.parked_positions()
    :move(name, target) => match answer.outcome {
      :unknown_lens => before.find(name) is none and after == before
      :refused(refusal) => before.find(name) is some(index)
        and before.is_right_verdict(index, target, refusal)
        and after == before
      :done => before.find(name) is some(index)
        and before.is_right_verdict(index, target, none)
        and every i, position in after.positions {
          position
            == if before.setup.carriage(i).name == name { target } else { before.positions[i] }
        }
    }
  }
}

fn answer(edit bench: Bench, request: Request) -> Answer {
  outcome = carry_out(edit bench, request)
  Answer { outcome, bench }
}

fn carry_out(edit bench: Bench, request: Request) -> Outcome {
  match request {
    :layout => :done
    :park => {
      bench.park()
      :done
    }
    :move(name, target) => {
      index = bench.find(name) else return :unknown_lens
      refusal = bench.move(index, target) else return :done
      log_refusal(bench, name, target, refusal)
      :refused(refusal)
    }
  }
}

fn log_refusal(bench: Bench, name: Str, target: Int, refusal: Refusal) {
  cause: (LogLine, LogLine) = match refusal {
    :blocked_by(blocker) => ("blocked_by", "{bench.setup.carriage(blocker).name}")
    :outside_travel =>
      ("outside_travel", "{bench.setup.travel_min_um}..{bench.setup.travel_max_um}")
  }

  logging.info("move refused", [("lens", "{name}"), ("target_um", "{target}"), cause])
}
