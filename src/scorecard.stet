// How an agent's real delays have compared with the projected ones.
import ./chat { Delay }

pub type Outcome = replied | unanswered

// A wait that ends with no reply was cut short, so it's left out of the means. It still counts as
// late or as the worst, or else readers who give up would improve the figures.
pub type Scorecard {
  pub readonly replies: Int = 0,
  pub readonly unanswered: Int = 0,
  pub readonly late: Int = 0,
  pub readonly worst: Duration? = none,
  projected_sum: Duration = 0s,
  real_sum: Duration = 0s,
}

pub fn Scorecard.new() -> Scorecard { Scorecard {} }

pub spec fn Scorecard.includes(self, earlier: Scorecard) -> Bool {
  @replies >= earlier.replies and @unanswered >= earlier.unanswered and @late >= earlier.late
}

pub fn Scorecard.record(edit self, outcome: Outcome, delay: Delay, limit: Duration) {
  // A wait is late if it was longer than the limit, or if the total went over the limit during it.
  claim @late
    == old @late + Int(
      delay.real > limit or (delay.total is some(total) and total - delay.real <= limit < total)
    )
  claim @replies == old @replies + Int(outcome is :replied)
  claim @unanswered == old @unanswered + Int(outcome is :unanswered)

  earlier_waits = (delay.total else delay.real) - delay.real
  if delay.real > limit or earlier_waits <= limit < earlier_waits + delay.real { @late += 1 }
  @worst = max(@worst else delay.real, delay.real)
  match outcome {
    :unanswered => @unanswered += 1
    :replied => {
      @replies += 1
      @projected_sum += delay.projected
      @real_sum += delay.real
    }
  }
}

pub fn Scorecard.projected_mean(self) -> Duration? { @per_reply(@projected_sum) }

pub fn Scorecard.real_mean(self) -> Duration? { @per_reply(@real_sum) }

fn Scorecard.per_reply(self, sum: Duration) -> Duration? {
  if @replies == 0 { none } else { sum / @replies }
}
