// The lines that clients send, and the lines that they're sent. A chat's number is its reader's id.
import ./agent { Shift }
import ./chat { Delay }
import ./desk { Target }
import ./outboxes { ClientId }
import ./scorecard { Outcome }
import ./transcript { Line }

pub const max_line_size = 2_048

pub type ReaderName = Text where 1 <= it.size <= 100

// A connection's first line.
pub type Greeting = reader(ReaderName) | agent(token: Text) | supervisor(token: Text)

pub type ReaderCommand = say(Text) | quit

pub type AgentCommand =
  | ready
  | finish
  | say(chat: ClientId, text: Text)
  | nudge(chat: ClientId, text: Text)
  | close(chat: ClientId)
  | pass(chat: ClientId, target: Target)
  | keep(chat: ClientId)
  | back(chat: ClientId)
  | quit

pub type SupervisorCommand =
  | board
  | pass(chat: ClientId, target: Target)
  | keep(chat: ClientId)
  | quit

pub fn parse_greeting(line: [u8]) -> Greeting? {
  match first_word(try text_of(line)) {
    ("reader", name) => :reader(try ReaderName.of(name))
    ("agent", token) => :agent(token)
    ("supervisor", token) => :supervisor(token)
    else => none
  }
}

pub fn parse_reader_command(line: [u8]) -> ReaderCommand? {
  match first_word(try text_of(line)) {
    ("say", text) if text != "" => :say(text)
    ("quit", "") => :quit
    else => none
  }
}

pub fn parse_agent_command(line: [u8]) -> AgentCommand? {
  match first_word(try text_of(line)) {
    ("ready", "") => :ready
    ("finish", "") => :finish
    ("say", rest) => {
      (chat, text) = try parse_message(rest)
      :say(chat, text)
    }
    ("nudge", rest) => {
      (chat, text) = try parse_message(rest)
      :nudge(chat, text)
    }
    ("close", chat) => :close(try chat.to_int())
    ("pass", rest) => {
      (chat, target) = try parse_pass(rest)
      :pass(chat, target)
    }
    ("keep", chat) => :keep(try chat.to_int())
    ("back", chat) => :back(try chat.to_int())
    ("quit", "") => :quit
    else => none
  }
}

fn parse_message(words: Str) -> (ClientId, Str)? {
  (chat, text) = first_word(words)
  if text == "" { return none }
  (try chat.to_int(), text)
}

fn parse_pass(words: Str) -> (ClientId, Target)? {
  (chat, name) = first_word(words)
  if not is_word(name) { return none }
  (try chat.to_int(), if name == "*" { :anyone } else { :agent(name) })
}

pub fn parse_supervisor_command(line: [u8]) -> SupervisorCommand? {
  match first_word(try text_of(line)) {
    ("board", "") => :board
    ("pass", rest) => {
      (chat, target) = try parse_pass(rest)
      :pass(chat, target)
    }
    ("keep", chat) => :keep(try chat.to_int())
    ("quit", "") => :quit
    else => none
  }
}

// A client's line without its direction marks, which keyboards and clipboards add unseen. Returns
// none unless the rest is printable.
fn text_of(line: [u8]) -> Text? {
  text = try line.utf8()
  if is_printable(text) { return text }

  var rest = ""
  for char in text.chars {
    if not is_direction_mark(char) { rest.push_char(char) }
  }

  if is_printable(rest) { rest } else { none }
}

fn is_direction_mark(char: Char) -> Bool {
  char is '\u{61c}' | '\u{200e}' | '\u{200f}' | '\u{202a}'..='\u{202e}' | '\u{2066}'..='\u{2069}'
}

// With a control character, a message could pass for a line of the relay's, or drive a terminal.
fn is_printable(text: Str) -> Bool {
  text.chars.all(char => char == '\t' or not char.is_unsafe_to_print())
}

// Whether the text can stand in the middle of a line.
pub fn is_word(text: Str) -> Bool { is_printable(text) and text.words().first() == text }

fn first_word(text: Str) -> (Str, Str) {
  (word, rest) = text.trim().cut(' ')
  (word, (rest else "").trim_start())
}

// Why a command had no effect. The connection stays open.
pub type Refusal =
  | bad_command
  | too_long
  | no_such_chat
  | wait_for_reply
  | reply_first
  | not_available

// Why a connection ends.
pub type Farewell =
  | quit
  | closed
  | replaced
  | bad_greeting
  | bad_token
  | try_later
  | too_slow
  | full
  | timeout
  | shutdown

pub type Notice =
  | welcome(name: Text)
  | error(Refusal)
  | bye(Farewell)
  // For a reader:
  | waiting(place: Int)
  | agent(name: Text)
  | from_agent(name: Text, text: Text)
  // For an agent:
  | shift(Shift)
  | shift_over
  | open(chat: ClientId, reader: Text)
  | earlier(chat: ClientId, line: Line)
  | from_reader(chat: ClientId, text: Text)
  | closed(chat: ClientId)
  | passed(chat: ClientId, to: Text)
  // For an agent, and for the supervisor who asked:
  | passing(chat: ClientId, target: Target)
  | kept(chat: ClientId)
  // For a supervisor:
  | wait_ended(outcome: Outcome, agent: Text, chat: ClientId, delay: Delay)
  | moved(from: Text, chat: ClientId, to: Text)
  | board(rows: List<Text>)

pub fn Notice.line(self) -> Text {
  match self {
    :welcome(name) => "welcome {name}\n"
    :error(refusal) => "error {refusal.name}\n"
    :bye(farewell) => "bye {farewell.name}\n"
    :waiting(place) => "waiting {place}\n"
    :agent(name) => "agent {name}\n"
    :from_agent(name, text) => "from {name} {text}\n"
    :shift(shift) => "shift {shift.name}\n"
    :shift_over => "shift over\n"
    :open(chat, reader) => "open {chat} {reader}\n"
    :earlier(chat, line) => "earlier {chat} {line.from.name} {line.text}\n"
    :from_reader(chat, text) => "from {chat} {text}\n"
    :closed(chat) => "closed {chat}\n"
    :passed(chat, to) => "passed {chat} {to}\n"
    :passing(chat, target) => "passing {chat} {target_word(target)}\n"
    :kept(chat) => "kept {chat}\n"
    :wait_ended(outcome, name, chat, delay) => "{outcome.name} {name} {chat} {figures(delay)}\n"
    :moved(from, chat, to) => "passed {from} {chat} {to}\n"
    :board(rows) => "{rows.join("\n")}\nend\n"
  }
}

pub fn figures(delay: Delay) -> Text {
  text = "projected={seconds(delay.projected)} real={seconds(delay.real)}"
  if delay.total is some(total) { "{text} total={seconds(total)}" } else { text }
}

pub fn seconds(time: Duration?) -> Text { time?.float_seconds().to_fixed(1) else "-" }

pub fn target_word(target: Target) -> Str {
  match target {
    :anyone => "*"
    :agent(name) => name
  }
}
