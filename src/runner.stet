// The background task that runs the passes.
import net { Signal }
import tasks
import ./day { Day }
import ./desk { Desk }
import ./scheduler { Limits, Scheduler }

// After SIGTERM, questions are answered for this long and then refused. The listener's
// shutdown_timeout has to leave time to send the refusals.
const grace = 2s

// Runs until it's canceled.
pub fn run(day: Day) { tasks.all(() => run_passes(day), time_the_grace) }

fn time_the_grace() {
  if Signal.wait_for_term() is :stop and tasks.sleep(grace) is :woke { Desk.run_out_of_time() }
}

// Connections get to run between rounds, so their questions can join the passes that are under way.
fn run_passes(day: Day) {
  var scheduler = Scheduler.new(day, Limits {})
  while tasks.yield_now() {
    if scheduler.is_idle() and not desk.notice_posted.wait_until(forever, () => Desk.has_notice()) {
      return
    }

    for notice in Desk.take_notices() {
      match notice {
        :asked(tickets) => for ticket in tickets { scheduler.ask(ticket) }
        :left(client) => scheduler.drop_client(client)
      }
    }

    replies = if Desk.is_out_of_time() { scheduler.refuse_all() } else { scheduler.run_round() }
    Desk.deliver(replies, scheduler.tally)
  }
}
