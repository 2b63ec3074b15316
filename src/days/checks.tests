// The days that are played. day.tests checks every step of each, and some tests here ask more.
import random
import ./day { Day, Setup, first_reader, play_day }
import ./steps { DayKind, Name, Seconds, Step, draw_day, with_backs, with_passes }

test "whatever happens, each line reaches just whom it should" (steps: List<Step>) {
  for setup in Setup.all { play_day(setup, steps) }
}

test "the same holds over a long day" (setup: Setup, seed: u64) {
  play_day(setup, draw_day(:long, seed))
}

test "the same holds when agents wander off" (setup: Setup, seed: u64) {
  play_day(setup, draw_day(:slack, seed))
}

test "the same holds when chats are passed" (setup: Setup, seed: u64) {
  play_day(setup, with_passes(draw_day(:long, seed)[..300], seed))
}

test "the same holds when chats are passed and agents wander off" (setup: Setup, seed: u64) {
  play_day(setup, with_passes(draw_day(:slack, seed), seed))
}

test "the same holds when passes have to wait" (setup: Setup, seed: u64) {
  play_day(setup, with_passes(draw_day(:crowded, seed), seed))
}

test "the same holds when chats are sent back" (setup: Setup, seed: u64) {
  steps = draw_day(DayKind.all[Int(seed % 3)], seed)
  play_day(setup, with_backs(with_passes(steps[..150], seed), seed))
}

// Rita is handed round the agents, and none of them answers her.
data Hop { after: Seconds, by_supervisor: Bool }

test "however often a reader is moved, his whole wait is told, and is late on some record" (
  hops: List<Hop>,
) {
  var day = Day(:usual)
  day.play(:dial_in)
  for hop in hops {
    (from, to) = if day.readers[0].agent == "ann" {
      (Name.ann, Name.bea)
    } else {
      (Name.bea, Name.ann)
    }

    day.play(:elapse(hop.after))
    day.play(
      if hop.by_supervisor {
        :supervisor_asks(0, :pass_to(to))
      } else {
        :agent_asks(from, 0, :pass_to(to))
      }
    )
  }

  day.sent.clear()
  day.play(:reader_quits(0))
  heard = day.sent[day.supervisors[0]]
  expect heard[0].ends_with("{if hops.is_empty() { "real" } else { "total" }}={day.second}.0")
  expect heard.count(row => row.contains(" late=1 ")) == Int(day.second > 60)
}

// Ann has one reader. Returns what Ann is sent in the last step.
fn last_sent_to_ann(steps: [Step]) -> List<Text> {
  var day = Day(:usual)
  day.play(:dial_in)
  for step in steps {
    day.sent.clear()
    day.play(step)
  }

  day.sent[day.agents["ann"].client]
}

test "only a reader who leaves after too long a wait makes a working agent away" {
  leave = each(Step.reader_quits(0), Step.reader_drops(0))
  minute = List.filled(2, Step.elapse(30))
  expect last_sent_to_ann(minute + [:elapse(1), leave]) == ["closed 4", "shift away"]
  expect last_sent_to_ann(minute + [leave]) == ["closed 4"]
  expect last_sent_to_ann(minute + [:elapse(30), :agent_closes(:ann, 0)]) == ["closed 4"]

  answered = [Step.elapse(20), :agent_says(:ann, 0)] + List.filled(29, Step.elapse(20))
  expect last_sent_to_ann(answered + [leave]) == ["closed 4"]

  finishing = [Step.elapse(1), :finish(:ann), :elapse(29)] + minute
  expect last_sent_to_ann(finishing + [leave]) == ["closed 4", "shift over"]
}

// Ann's pass waits for 90 s, in which she says nothing.
const stale_pass: List<Step> = [
  :finish(:bea),
  :agent_asks(:ann, 0, :pass_to_anyone),
  :elapse(30),
  :elapse(30),
  :elapse(30),
]

test "a move makes her away as a hanging up would, even if she once asked for it" {
  expect last_sent_to_ann(stale_pass + [:ready(:bea)]) == ["passed 4 bea", "shift away"]
  expect last_sent_to_ann(stale_pass[..4] + [:ready(:bea)]) == ["passed 4 bea"]
}

// Bea answers and closes each chat at once. Ann does nothing, and her readers give up whenever they
// like, once they've waited too long.
test "readers are sent to an empty chair for no longer than the limit" (setup: Setup, seed: u64) {
  var day = Day(setup), rng = random.new(seed), sent_to_ann = List<Int>()
  for _ in 0..20 {
    day.play(:dial_in)
    day.play(:elapse(rng.below(41)))
    for at in reverse 0..day.readers.size {
      since = day.readers[at].owed_since else continue
      if day.readers[at].agent == "bea" {
        day.play(:agent_says(:bea, at))
        day.play(:agent_closes(:bea, at))
        continue
      }

      sent_to_ann.push(since)
      if day.second - since > setup.limit and rng.below(2) == 0 {
        day.play(if rng.below(2) == 0 { :reader_quits(at) } else { :reader_drops(at) })
      }
    }
  }

  expect sent_to_ann.all(second => second <= setup.limit)
}

test "a full transcript is handed over, without the lines that were refused" {
  flood = List.filled(52, Step.reader_says(0))
  play_day(
    :usual,
    flood + [:agent_says(:ann, 0), :reader_says(0), :agent_drops(:ann), :ready(:ann)],
  )
}

// This isn't a scene, since two runs of one differ by some milliseconds, and the figures show that.
test "what's said in a chat makes no difference to what anyone else is sent" (later: List<Step>) {
  steps = [Step.reader_says(0), :agent_says(:ann, 0), :agent_says(:bea, 0)] + later
  one = play_day(:usual, steps, secret: "card 4242")
  other = play_day(:usual, steps, secret: "x".repeat(2_000))
  for client, lines in one {
    is_party = client == first_reader or lines.any(line => line.starts_with("open {first_reader} "))
    expect (lines != other[client]) == is_party
  }
}
