// rankfeed --listen HOST:PORT
//
// A broker that takes a stadium's sales, and tells each stock runner when its places in a ranking
// change. README.md describes the protocol.
must only panic explicitly

import cli
import net
import tasks
import server/listener
import ./broker { Broker }
import ./hub { Hub }
import ./talk

// The broker takes a notice as delivered, so one that's taken and not sent would be lost for good.
claim never uses Hub.take_notice except [talk.send_notices]
claim never uses Broker.take_notice except [Hub.take_notice]

data Options is cli.Cli {
  listen: net.Address,  // where stands and runners connect
}

// The exit code is 2 for a bad option, and 1 for any other failure.
fn main() {
  Options { listen: address } = cli.read<Options>("rankfeed")
  with Hub = hub.new() {
    has_listened = listener.serve(
      address.host,
      address.port,
      talk.options,
      port => Console.line("listening on {address.line_with_port(port)}"),
      connection => talk.handle_connection(edit connection),
      talk.send_goodbye,
      background: hub.follow_the_clock,
    )
    if not has_listened { tasks.quit(1) }
  }
}
