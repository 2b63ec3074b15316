// What can happen in a day at the desk, and how likely each thing is.
import random

pub type Name = ann | bea | cy
pub type Pick = Int where 0 <= it < 6
pub type Seconds = Int where 0 <= it <= 40
pub type Request = pass_to(Name) | pass_to_anyone | keep

pub type Step =
  | dial_in
  | reader_says(Pick)
  | reader_quits(Pick)
  | reader_drops(Pick)
  | sign_in_again(Name)
  | agent_drops(Name)
  | ready(Name)
  | finish(Name)
  | agent_says(Name, Pick)
  | agent_nudges(Name, Pick)
  | agent_closes(Name, Pick)
  | agent_asks(Name, Pick, Request)
  | agent_sends_back(Name, Pick)
  | supervise
  | supervisor_asks(Pick, Request)
  | supervisor_drops(Pick)
  | elapse(Seconds)

// Generated lists are short, and end chats early. So there are three kinds of day as well.
// - A long day is mostly talk, so that paces settle and transcripts fill up.
// - In a slack day the agents are often silent for about the limit, and readers give up. Time
//   passes by fives, so that some silences and waits are exactly the limit.
// - In a crowded day a long line keeps the agents full, so that passes pile up, and wait or lapse.
pub table DayKind | steps: Int | agents: Int | first_readers: Int | longest_pause: Int
    | pause_unit: Int {
  long    | 600 | 2 | 0  | 15 | 1
  slack   | 200 | 2 | 0  | 40 | 5
  crowded | 150 | 3 | 10 | 40 | 1
}

// The odds of each step, in each kind of day.
table StepKind      | long: Int | slack: Int | crowded: Int {
  dial_in           | 4         | 7          | 3
  reader_says       | 60        | 3          | 2
  reader_quits      | 0         | 3          | 2
  reader_drops      | 1         | 3          | 0
  sign_in_again     | 1         | 1          | 1
  agent_drops       | 1         | 0          | 0
  ready             | 8         | 3          | 6
  finish            | 1         | 1          | 2
  agent_says        | 80        | 5          | 3
  agent_nudges      | 20        | 4          | 0
  agent_closes      | 2         | 2          | 0
  supervise         | 1         | 0          | 0
  supervisor_passes | 0         | 0          | 17
  supervisor_drops  | 1         | 0          | 0
  elapse            | 40        | 12         | 4
}

fn StepKind.odds(self, day: DayKind) -> Int {
  match day {
    :long => @long
    :slack => @slack
    :crowded => @crowded
  }
}

pub fn draw_day(day: DayKind, seed: u64) -> List<Step> {
  var rng = random.new(seed)
  kinds = StepKind.all.flat_map(kind => List.filled(kind.odds(day), kind))
  List.filled(day.first_readers, Step.dial_in)
    + List.filled_by(day.steps, _ => draw_step(kinds[rng.below(kinds.size)], day, edit rng))
}

fn draw_step(kind: StepKind, day: DayKind, edit rng: random.Rng) -> Step {
  who = Name.all[rng.below(day.agents)]

  // Unless the desk is crowded, it's the first few readers who have chats.
  at = if day is :crowded { rng.below(6) } else { min(rng.below(6), rng.below(6)) }
  match kind {
    :dial_in => :dial_in
    :reader_says => :reader_says(at)
    :reader_quits => :reader_quits(at)
    :reader_drops => :reader_drops(at)
    :sign_in_again => :sign_in_again(who)
    :agent_drops => :agent_drops(who)
    :ready => :ready(who)
    :finish => :finish(who)
    :agent_says => :agent_says(who, at)
    :agent_nudges => :agent_nudges(who, at)
    :agent_closes => :agent_closes(who, at)
    :supervise => :supervise
    :supervisor_passes => :supervisor_asks(at, :pass_to(who))
    :supervisor_drops => :supervisor_drops(at)
    :elapse => :elapse(day.pause_unit * rng.below(day.longest_pause / day.pause_unit + 1))
  }
}

// The odds of what `with_passes` adds after a step.
table Extra       | odds: Int {
  ready           | 1
  dial_in         | 1
  supervisor_asks | 4
  agent_asks      | 4
  cy_says         | 5
  nothing         | 15
}

// The same day, but Cy works too, and chats are often passed and kept.
pub fn with_passes(steps: [Step], seed: u64) -> List<Step> {
  var rng = random.new(~seed), mixed = List<Step>()
  extras = Extra.all.flat_map(extra => List.filled(extra.odds, extra))
  for step in steps {
    mixed.push(step)
    who = Name.all[rng.below(Name.all.size)]
    at = rng.below(6)
    request = draw_request(edit rng)
    match extras[rng.below(extras.size)] {
      :ready => mixed.push(:ready(who))
      :dial_in => mixed.push(:dial_in)
      :supervisor_asks => mixed.push(:supervisor_asks(at, request))
      :agent_asks => mixed.push(:agent_asks(who, at, request))
      :cy_says => mixed.push(:agent_says(:cy, at))
      :nothing => {}
    }
  }

  mixed
}

fn draw_request(edit rng: random.Rng) -> Request {
  requests = [
    Request.keep,
    :pass_to_anyone,
    :pass_to_anyone,
    :pass_to(:ann),
    :pass_to(:bea),
    :pass_to(:cy),
  ]
  requests[rng.below(requests.size)]
}

// Now and then, one or more of the agents try to send the same chat back.
pub fn with_backs(steps: [Step], seed: u64) -> List<Step> {
  var rng = random.new(seed +% 1), mixed = List<Step>()
  for step in steps {
    mixed.push(step)
    if rng.below(4) > 0 { continue }
    at = rng.below(6)
    for who in Name.all {
      if rng.below(3) > 0 { mixed.push(:agent_sends_back(who, at)) }
    }
  }

  mixed
}
