// Checks the built server on real sockets: it answers a hundred clients at once, and stops cleanly.
// This runs in an empty folder, with the program's path in PROGRAM and a free port in PORT.
import exec
import io
import net
import settings
import unix

fn main() {
  program = Env.get("PROGRAM") else panic("PROGRAM isn't set")
  port = settings.port("PORT") else panic("PORT isn't set")
  io.save("facts.csv", "id,name,basis,serving_g,density_g_per_ml\n1,Flour,100 g,,\n")
  command = exec.any_program(program, ["--listen", "127.0.0.1:{port}", "--facts", "facts.csv"])
  :started(server) = exec.start(command, exec.Start { output: :pipe, error: :inherit })
    else panic("the server didn't start")
  if Exec.stream(server, :output)?.next() is none { panic("the server didn't start") }

  var clients = List<net.Conn>()
  for _ in 0..100 { clients.push(net.connect("127.0.0.1", port)) }
  for client in clients { client.add([0xf1, 1, 0, 0, 0, 4]) }
  for client in clients { client.add([0, 0, 0, 1]) }
  for client in clients {
    reply = client.next() else panic("no reply")
    if not reply.starts_with([0xf1, 0x81]) or not reply.contains("Flour") { panic("wrong reply") }
  }

  // On Windows, :term is a kill.
  stopped = exec.stop(server, :term, 10s)
  if stopped is not :exited(0) and Process.system() is not :windows {
    panic("the server didn't stop cleanly")
  }
}
