// lookback serve --log FILE --listen HOST:PORT

import cli
import net
import tasks
import server/listener
import ./log_file
import ./talk

// Tells analysts which orders were waiting at any instant of a market's day.
type Command =
  | serve(ServeOptions)  // answer questions about a log

Command is cli.Cli

data ServeOptions {
  log: cli.File,        // the day's events
  listen: net.Address,  // where clients connect
}

// The exit code is 2 for a bad option, and 1 for any other failure.
fn main() {
  match cli.read<Command>("lookback") {
    :serve(options) => serve(options.log.path(), options.listen)
  }
}

fn serve(log: Path, address: net.Address) {
  day = log_file.load(log)
  has_listened = listener.serve(
    address.host,
    address.port,
    talk.options,
    port => Console.line("listening on {address.line_with_port(port)}"),
    connection => talk.handle_connection(edit connection, day),
    talk.send_goodbye,
  )
  if not has_listened { tasks.quit(1) }
}
