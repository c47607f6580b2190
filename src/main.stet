// lookback serve --log FILE --listen HOST:PORT [--checkpoint-every EVENTS]

import cli
import net
import tasks
import server/listener
import ./day { Spacing }
import ./log_file
import ./talk

// Tells analysts which orders were waiting at any instant of a market's day.
type Command =
  | serve(ServeOptions)  // answer questions about a log

Command is cli.Cli

data ServeOptions {
  log: cli.File,                       // the day's events
  listen: net.Address,                 // where clients connect
  checkpoint_every: Spacing = 50_000,  // the fewest events between two checkpoints
}

// The exit code is 2 for a bad option, and 1 for any other failure.
fn main() {
  match cli.read<Command>("lookback") {
    :serve(options) => serve(options.log.path(), options.listen, options.checkpoint_every)
  }
}

fn serve(log: Path, address: net.Address, spacing: Spacing) {
  day = log_file.load(log, spacing)
  has_listened = listener.serve(
    address.host,
    address.port,
    talk.options,
    port => Console.line("listening on {address.line_with_port(port)}"),
    connection => talk.handle_connection(edit connection, day),
    talk.send_goodbye,
  )
  if not has_listened { tasks.quit(1) }
}
