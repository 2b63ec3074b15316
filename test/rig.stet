// What the scripts share: starting the built relay, and talking to it on real sockets.
import exec
import net
import server/listener { Connection }

// The relay has fewer connections than it has file descriptors. Its staff are sue, ann, bea, and
// more agents called a0, a1 and so on.
pub data Setup { descriptors: Int, agents: Int, limit: Duration = 60s, memory: Text? = none }

pub fn with_relay<E>(port: net.Port, setup: Setup, scene: fn() fails E) {
  program: Text = copy Str(Env.get("PROGRAM") else panic("PROGRAM isn't set"))
  agents = List.filled_by(setup.agents, i => "a{i}") + ["ann", "bea"]
  var settings: List<exec.EnvVar> = [
    exec.any_env("AGENT_TOKENS", agents.map(name => "{name}:{token(name)}").join(",")),
    exec.any_env("SUPERVISOR_TOKENS", "sue:{token("sue")}"),
  ]

  if setup.memory is some(size) { settings.push(exec.any_env("STET_MEMORY", size)) }

  flags = "--listen 127.0.0.1:{port} --limit {setup.limit}"
  script = "ulimit -n {setup.descriptors} && exec \"$0\" {flags}"
  command = exec.any_program("sh", ["-c", script, program])
  :started(server) = exec.start(command, exec.Start { output: :pipe, error: :inherit, settings })
    else panic("the relay didn't start")

  if Exec.stream(server, :output)?.next() is none { panic("the relay didn't start") }

  scene()
  if exec.stop(server, :term, 10s) is not :exited(0) { panic("the relay didn't stop cleanly") }
}

pub fn token(name: Str) -> Text { "{name}-0123456789abcdef" }

// The socket closes when it's dropped, so it's kept beside its connection.
pub type Client { socket: net.Conn, pub connection: Connection }

pub fn connect(port: net.Port) -> Client {
  socket = net.connect("127.0.0.1", port)
  connection = listener.wrap_outgoing(socket.id(), 30s)
  Client { socket, connection }
}

pub fn dial(port: net.Port, greeting: Str) -> Client {
  var client = connect(port)
  client.say(greeting)
  _ = client.hear("welcome ")
  client
}

pub fn Client.say(edit self, line: Str) {
  @connection.send("{line}\n")
  @connection.flush()
}

// Reads a line that has to begin with `start`, and returns the rest.
pub fn Client.hear(edit self, start: Str) -> Text {
  line = @connection.read_line(4_096).utf8_lossy()
  line.strip_prefix(start) else panic("expected {start}, but heard {line}")
}

pub fn Client.ask(edit self, line: Str, answer: Str) {
  @say(line)
  _ = @hear(answer)
}

// Like `hear`, but skips any other lines that come first.
pub fn Client.wait_for(edit self, start: Str) -> Text {
  loop {
    if @hear("").strip_prefix(start) is some(rest) { return rest }
  }
}

pub fn Client.hang_up(self) { _ = Net.close(@socket) }
