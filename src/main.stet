// lookback serve --log FILE --listen HOST:PORT [--checkpoint-every EVENTS]
// lookback make-day --out FILE [--events N] [--orders N] [--seed N]

import cli
import io
import net
import tasks
import server/listener
import ./day { Spacing }
import ./desk { Desk }
import ./ending
import ./event
import ./log_file
import ./market { EventCount }
import ./runner
import ./talk

// Only the two functions whose claims account for them move questions and replies.
claim never uses Desk except [talk.handle_connection, ending.say, runner.run]
claim never uses Desk.take_notices except [runner.run_passes]
claim never uses Desk.deliver except [runner.run_passes]
claim never uses Desk.next_reply except [talk.handle_connection]
claim never uses Desk.ask except [talk.handle_connection]

// Nothing else can have questions refused, or left unread.
claim never uses Desk.run_out_of_time except [ending.time_shutdown]
claim never uses Desk.stop_taking_requests except [ending.time_shutdown]

// Tells analysts which orders were waiting at any instant of a market's day.
type Command =
  | serve(ServeOptions)       // answer questions about a log
  | make_day(MakeDayOptions)  // write a made-up log

Command is cli.Cli

data ServeOptions {
  log: cli.File,                       // the day's events
  listen: net.Address,                 // where clients connect
  checkpoint_every: Spacing = 50_000,  // the fewest events between two checkpoints
}

data MakeDayOptions {
  out: cli.File,                   // where to write the log
  events: EventCount = 1_000_000,  // how many events the day has
  orders: Size = 20_000,           // roughly how many orders wait at once
  seed: Int = 1,                   // the same seed gives the same day
}

// The exit code is 2 for a bad option, and 1 for any other failure.
fn main() {
  match cli.read<Command>("lookback") {
    :serve(options) => serve(options.log.path(), options.listen, options.checkpoint_every)
    :make_day(options) => make_day(options.out.path(), options.seed, options.events, options.orders)
  }
}

fn serve(log: Path, address: net.Address, spacing: Spacing) {
  // It only listens once the whole log has been accepted, and it answers from that day.
  claim before listener.serve { log_file.load returned _ }
  claim before runner.run_passes(served) {
    any log_file.load(path, _) returned loaded { path == log and identical(served, loaded) }
  }

  day = log_file.load(log, spacing)
  with Desk = desk.State.new() {
    has_listened = listener.serve(
      address.host,
      address.port,
      talk.options,
      port => Console.line("listening on {address.line_with_port(port)}"),
      connection => talk.handle_connection(edit connection, day),
      ending.send_goodbye,
      background: () => runner.run(day),
    )
    if not has_listened { tasks.quit(1) }
  }
}

fn make_day(out: Path, seed: Int, events: EventCount, orders: Size) {
  io.save_with(out, add => {
    market.make_day(seed, events, orders, next => add("{event.format(next)}\n"))
  })
}
