// The latest lines of a reader's conversation, for the agent who takes it on.
import ./chat { Side }

pub const max_lines = 50

pub data Line { from: Side, text: Text }

pub type Transcript { pub readonly lines: List<Line> = [] }
  claim @lines.size <= max_lines

pub fn Transcript.new() -> Transcript { Transcript {} }

// Returns false, and adds nothing, if the reader would push out a line that nobody has answered.
// That also bounds what one chat can put in its agent's outbox.
pub fn Transcript.add_from_reader(edit self, text: Str) -> Bool {
  if @lines.size == max_lines and @lines.all(line => line.from is :reader) { return false }
  @add(Line { from: :reader, text })
  true
}

pub fn Transcript.add_from_agent(edit self, text: Str) { @add(Line { from: :agent, text }) }

fn Transcript.add(edit self, take line: Line) {
  if @lines.size == max_lines { _ = @lines.remove(0) }
  @lines.push(line)
}
