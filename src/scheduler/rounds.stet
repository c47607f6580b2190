// Runs the passes that have a lane.
part of scheduler

// Has each running pass do about a stride's worth of work, and returns the answers that they
// reached.
pub fn Scheduler.run_round(edit self) -> List<Reply> {
  // Every question comes a round closer to its answer, and none moves to a newer pass.
  claim every last: Int {
    @work_to_finish(last) <= max((old self).work_to_finish(last) - 1, 0)
  }

  claim every last: Int, ticket: Ticket {
    unanswered_after(@lineup.passes, last, ticket)
      <= unanswered_after(old @lineup.passes, last, ticket)
  }

  // A question stops waiting just when it's answered.
  claim every ticket: Ticket {
    unanswered(@lineup.passes, ticket)
      == unanswered(old @lineup.passes, ticket) - replies_to(ticket, result)
  }

  claim are_right(result, @day)

  // A stride with many followers is slow, and the other passes would only move at its pace.
  slowest =
    @lineup.running.map(at => @lineup.passes[at].work_to_replay(@limits.stride)).max() else 0
  share = if @policy.evens_out_work { slowest } else { 0 }

  var replies = List<Reply>()
  for lane, at in @lineup.running {
    invariant have_lost_no_ground(@lineup.passes, old @lineup.passes, @day, @limits.stride)
    invariant lane == 0
      or @lineup.passes[0].work_left(@day, @limits.stride)
        < (old @lineup.passes)[0].work_left(@day, @limits.stride)
    invariant are_right(replies, @day)
    invariant every ticket: Ticket {
      unanswered(@lineup.passes, ticket)
        == unanswered(old @lineup.passes, ticket) - replies_to(ticket, replies)
    }

    done = @lineup.pass_at(at).take_turns(@day, @limits.stride, edit replies, share)
    @tally.replayed += done.replayed
    @work_done += done.work
  }

  // The oldest pass has come closer, and it's among those up to `last` if any is.
  prove every last: Int {
    @work_to_finish(last) <= max((old self).work_to_finish(last) - 1, 0)
  }

  @lineup.remove_empty_passes()
  @tally.answered += replies.size
  replies
}
