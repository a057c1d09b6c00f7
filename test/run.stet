// Runs the built broker on real sockets, with many stands at once.
import exec
import net
import settings
import unix

fn main() {
  program = Env.get("PROGRAM") else panic("PROGRAM isn't set")
  port = settings.port("PORT") else panic("PORT isn't set")
  command = exec.any_program(program, ["--listen", "127.0.0.1:{port}"])
  :started(server) = exec.start(command, exec.Start { output: :pipe, error: :inherit })
    else panic("the server didn't start")
  if Exec.stream(server, :output)?.next() is none { panic("the server didn't start") }

  stands = List.filled_by(100, _ => net.connect("127.0.0.1", port))
  for i, stand in stands { stand.add("SALE stand-{i} 1 north cap 1\n".bytes) }
  for stand in stands {
    if (stand.next() else []) != "OK\n" { panic("a sale wasn't accepted") }
  }

  // On Windows, :term is a kill.
  stopped = exec.stop(server, :term, 10s)
  if stopped is not :exited(0) and Process.system() is not :windows {
    panic("the server didn't stop cleanly")
  }
}
