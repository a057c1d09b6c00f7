// Handles one connection: it reads each line, carries it out, and sends the reply.
import net
import server/config
import server/listener
import ./hub { Hub }
import ./protocol { BadLine, Command }
import ./sales { Refusal }

pub const options: listener.Options = listener.Options {
  idle_timeout: 1h,  // A stand may sell nothing for a whole half.
  read_timeout: 30s,
  request_read_timeout: 30s,
  shutdown_timeout: 4s,
  files_per_connection: 0,
}

pub fn handle_connection(edit connection: listener.Connection) {
  loop {
    connection.mark_idle()
    line = connection.read_line(protocol.max_line_size)
    reply = run(protocol.parse(line)) catch e {
      match e {
        // The client may be speaking another protocol, so its later lines mustn't run as commands.
        BadLine(:unknown_command) => return connection.send("ERR unknown_command\n")
        BadLine(problem) => "ERR {problem.name}"
        Refusal(reason) => "ERR {reason.name}"
      }
    }

    connection.send("{reply}\n")
  }
}

fn run(command: Command) -> Text {
  match command {
    :time => return "OK {Hub.now()}"
    :sell(id, sale, time) => {
      check_memory()
      Hub.sell(id, sale, time)
    }
    :void(id) => Hub.void(id)
  }

  "OK"
}

// The quotas may allow more than a small machine has room for.
fn check_memory() {
  if not config.has_memory_for_growth() { fail Refusal.out_of_memory }
}

pub fn send_goodbye(socket: net.Conn, reason: listener.EndReason) {
  word = match reason {
    :full => "full"
    :idle => "idle"
    :draining => "shutting_down"
    :too_long => "line_too_long"
    :stopped(_) | :closed | :aborted => return
  }

  _ = Net.write(socket, "BYE {word}\n")
}
