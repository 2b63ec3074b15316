test "a reader's name is the rest of the greeting" {
  expect parse_greeting("reader  Zoë van Dam ") == :reader("Zoë van Dam")
  expect parse_greeting("reader {"n".repeat(100)}") is not none
  expect parse_greeting("reader {"n".repeat(101)}") is none
  expect parse_greeting(each("", "reader", "reader  ", "hello Rita")) is none
}

test "a line has to be printable text" {
  expect parse_greeting("reader Ri{each("\r", "\u{1b}", "\u{2028}")}ta") is none
  expect parse_greeting(concat(["reader ", [0xff]])) is none
}

test "a message keeps its inner spacing, and can't be empty" {
  expect parse_reader_command("say no  paper\ttoday 👩‍💻") == :say("no  paper\ttoday 👩‍💻")
  expect parse_agent_command("say 12 3 weeks") == :say(12, "3 weeks")
  expect parse_agent_command("nudge 12 3  weeks?") == :nudge(12, "3  weeks?")
  expect parse_agent_command(each("nudge", "nudge 12", "nudge hello you", "nudge 1 a\rb")) is none
  expect parse_reader_command(each("say", "say  ", "say a\rbye quit", "close 1", "quit it")) is none
  expect parse_agent_command(each("say 12", "say hello", "close", "close 99999999999999999999"))
    is none
}

test "a pass names one chat, and one agent or anyone" {
  expect parse_agent_command("pass 4  bea ") == :pass(4, :agent("bea"))
  expect parse_supervisor_command("pass 4 *") == :pass(4, :anyone)
  expect parse_agent_command("keep 4") == :keep(4)
  expect parse_supervisor_command("keep 4") == :keep(4)

  line = each("pass", "pass 4", "pass bea 4", "pass 4 bea now", "pass 4 a\tb", "keep", "keep 4 bea")
  expect parse_agent_command(line) is none and parse_supervisor_command(line) is none
}

test "`back` names one chat, and is only for agents" {
  expect parse_agent_command("back  5 ") == :back(5)
  expect parse_agent_command(each("back", "back 5 bea", "back bea", "back *")) is none
  expect parse_supervisor_command("back 5") is none and parse_reader_command("back 5") is none
}

const marks =
  "\u{61c}\u{200e}\u{200f}\u{202a}\u{202b}\u{202c}\u{202d}\u{202e}\u{2066}\u{2067}\u{2068}\u{2069}"

const sample_lines: List<Text> = [
  "reader Zoë",
  "reader {"n".repeat(100)}",
  "agent token",
  "supervisor token",
  "say 12 שלום",
  "say ",
  "say a\rb",
  "nudge 12 hi",
  "pass 12 bea",
  "pass 12 *",
  "close 12",
  "board",
  "quit",
]

test "a direction mark makes no difference, wherever it is in anyone's line" {
  line = each(sample_lines)
  mark = each(marks.char_list())
  chars = line.char_list().map(char => "{char}")
  for at in 0..=chars.size {
    marked = "{chars[..at].join("")}{mark}{chars[at..].join("")}"
    expect parse_greeting(marked) == parse_greeting(line)
    expect parse_reader_command(marked) == parse_reader_command(line)
    expect parse_agent_command(marked) == parse_agent_command(line)
    expect parse_supervisor_command(marked) == parse_supervisor_command(line)
  }
}

test "every other character is carried as it is, unless it's unsafe to print" {
  for code in 0..=0x10ffff {
    char = Char.of(u32(code)) else continue
    if marks.chars.has(char) { continue }
    is_refused = char != '\t' and char.is_unsafe_to_print()
    expect parse_reader_command("say a{char}b") == if is_refused { none } else { :say("a{char}b") }
  }
}

test "dropping a mark can't mend bad UTF-8, and a name in the settings can't have one" {
  expect parse_reader_command(concat(["say ", [0xc3], "\u{200f}", [0xa9]])) is none
  expect not is_word("ann{each(marks.char_list())}")
}
