// Handles one connection, which gets a reply to each line that it sends, and notices in between.
//
// Notices are only queued in the socket. Each is worked out when its connection is ready to send
// it, so a runner whose socket is full holds up nobody, and its next notice has the latest ranking.
import net
import tasks
import server/listener
import ./hub { Hub }
import ./protocol { BadLine }
import ./reports { Refusal }
import ./session { Session }

const idle_timeout = 1h  // A stand may sell nothing for a whole half.

pub const options: listener.Options = listener.Options {
  // Any connection may be the one that moves the windows. With full quotas, a wait of 57 s has been
  // measured, and a longer one is possible.
  limits: tasks.Limits { cpu: :per_slice(5m) },
  idle_timeout,
  read_timeout: 30s,
  request_read_timeout: 30s,
  shutdown_timeout: 4s,
  files_per_connection: 0,
  memory_per_connection: 512 << 10,  // the longest notices of all its subscriptions at once
}

pub fn handle_connection(edit connection: listener.Connection) {
  var session = Session.new()
  loop {
    // A runner may only listen. TCP keepalive drops a dead one.
    connection.idle_timeout = if session.has_subscriptions() { forever } else { idle_timeout }
    connection.mark_idle()
    input = connection.read_line_or(
      protocol.max_line_size,
      hub.wake_key(session.client),
      () => session.has_notices(),
    )

    // If the broker was held up, the background may not have noticed yet.
    Hub.catch_up()

    // A reply never overtakes a notice that was due before its command arrived.
    send_notices(edit connection, session)
    line = input else continue
    reply = session.run(protocol.parse(line)) catch e {
      match e {
        // The client may be speaking another protocol, so its later lines mustn't run as commands.
        BadLine(:unknown_command) => return connection.send("ERR unknown_command\n")
        BadLine(problem) => "ERR {problem.name}"
        Refusal(reason) => "ERR {reason.name}"
      }
    }

    connection.send("{reply}\n")
    send_notices(edit connection, session)
  }
}

fn send_notices(edit connection: listener.Connection, client: Session) {
  claim after Session.take_notices returned taken {
    taken.is_empty() or listener.Connection.send(_, taken.bytes) called
  }

  lines = client.take_notices()
  if not lines.is_empty() { connection.send(lines) }
}

pub fn send_goodbye(socket: net.Conn, reason: listener.EndReason) {
  word = match reason {
    :full => "full"
    :idle => "idle"
    :draining => "shutting_down"
    :too_long => "line_too_long"
    :stopped(_) | :closed | :aborted => return
  }

  _ = Net.write(socket, "BYE {word}\n")
}
