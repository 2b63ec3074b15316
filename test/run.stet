// Runs the built relay, for what a simulation can't show: real sockets, speed and memory.
import exec
import net
import settings
import unix

fn main() {
  program = Env.get("PROGRAM") else panic("PROGRAM isn't set")
  port = settings.port("PORT") else panic("PORT isn't set")
  command = exec.any_program(program, ["--listen", "127.0.0.1:{port}"])
  tokens = [
    exec.EnvVar { name: "AGENT_TOKENS", value: "ann:ann-0123456789abcdef" },
    exec.EnvVar { name: "SUPERVISOR_TOKENS", value: "sue:sue-0123456789abcdef" },
  ]
  :started(server) = exec.start(command, exec.Start {
    output: :pipe,
    error: :inherit,
    settings: tokens,
  }) else panic("the server didn't start")

  if Exec.stream(server, :output)?.next() is none { panic("the server didn't start") }

  reader = net.connect("127.0.0.1", port)
  reader.add("reader Rita\n".bytes)
  if not (reader.next() else []).starts_with("welcome Rita\n") { panic("no welcome") }

  // On Windows, :term is a kill.
  stopped = exec.stop(server, :term, 10s)
  if stopped is not :exited(0) and Process.system() is not :windows {
    panic("the server didn't stop cleanly")
  }
}
