// The lines that clients send, and the lines that they're sent.

pub const max_line_size = 2_048

pub type ReaderName = Text where 1 <= it.size <= 100

// A connection's first line.
pub type Greeting = | reader(ReaderName)

pub type ReaderCommand = | quit

pub fn parse_greeting(line: [u8]) -> Greeting? {
  match first_word(try printable(line)) {
    ("reader", name) => :reader(try ReaderName.of(name))
    else => none
  }
}

pub fn parse_reader_command(line: [u8]) -> ReaderCommand? {
  match first_word(try printable(line)) {
    ("quit", "") => :quit
    else => none
  }
}

// With a control character, a message could pass for a line of the relay's, or drive a terminal.
fn printable(line: [u8]) -> Str? {
  text = try line.utf8()
  if text.chars.any(char => char != '\t' and char.is_unsafe_to_print()) { return none }
  text
}

fn first_word(text: Str) -> (Str, Str) {
  (word, rest) = text.trim().cut(' ')
  (word, (rest else "").trim_start())
}

// Why a command had no effect. The connection stays open.
pub type Refusal = bad_command | too_long

// Why a connection ends.
pub type Farewell = quit | bad_greeting | too_slow | full | timeout | shutdown

pub type Notice = welcome(name: Text) | error(Refusal) | bye(Farewell)

pub fn Notice.line(self) -> Text {
  match self {
    :welcome(name) => "welcome {name}\n"
    :error(refusal) => "error {refusal.name}\n"
    :bye(farewell) => "bye {farewell.name}\n"
  }
}
