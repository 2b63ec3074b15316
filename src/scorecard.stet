// How an agent's real delays have compared with the projected ones.
import ./chat { Delay }

pub type Outcome = replied | unanswered

// A wait that ends with no reply was cut short, so it's left out of the means. It still counts as
// late or as the worst, or else readers who give up would improve the figures.
pub type Scorecard {
  pub readonly replies: Int = 0,
  pub readonly unanswered: Int = 0,
  pub readonly late: Int = 0,
  pub readonly worst: Duration? = none,
  total: Delay = Delay { projected: 0s, real: 0s },
}

pub fn Scorecard.new() -> Scorecard { Scorecard {} }

pub spec fn Scorecard.includes(self, earlier: Scorecard) -> Bool {
  @replies >= earlier.replies and @unanswered >= earlier.unanswered and @late >= earlier.late
}

pub fn Scorecard.record(edit self, outcome: Outcome, delay: Delay, limit: Duration) {
  claim @late == old @late + Int(delay.real > limit)
  claim @replies == old @replies + Int(outcome is :replied)
  claim @unanswered == old @unanswered + Int(outcome is :unanswered)

  if delay.real > limit { @late += 1 }
  @worst = max(@worst else delay.real, delay.real)
  match outcome {
    :unanswered => @unanswered += 1
    :replied => {
      @replies += 1
      @total.projected += delay.projected
      @total.real += delay.real
    }
  }
}

pub fn Scorecard.mean(self) -> Delay? {
  if @replies == 0 { return none }
  Delay { projected: @total.projected / @replies, real: @total.real / @replies }
}
