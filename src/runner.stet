// The background task that runs the passes.
import tasks
import ./day { Day }
import ./desk { Desk }
import ./scheduler { Limits, Scheduler }

// Runs until it's canceled. Connections get to run between rounds, so their questions can join the
// passes that are under way.
pub fn run_passes(day: Day) {
  var scheduler = Scheduler.new(day, Limits {})
  while tasks.yield_now() {
    if scheduler.is_idle() and not desk.notice_posted.wait_until(forever, () => Desk.has_notice()) {
      return
    }

    for notice in Desk.take_notices() {
      match notice {
        :asked(tickets) => for ticket in tickets { scheduler.ask(ticket) }
        :left(client) => scheduler.drop_client(client)
      }
    }

    replies = scheduler.run_round()
    Desk.deliver(replies, scheduler.tally)
  }
}
