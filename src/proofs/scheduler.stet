// What the scheduler's loops keep true as they go through its passes.
part of scheduler

// Whether each pass is still in its place, with no more riders and no more work left than it had.
spec fn have_lost_no_ground(passes: [Pass], earlier: [Pass], day: Day, stride: Positive) -> Bool {
  passes.size == earlier.size and every i in 0..passes.size {
    passes[i].is_through(day)
      and passes[i].number == earlier[i].number
      and passes[i].work_left(day, stride) <= earlier[i].work_left(day, stride)
      and every ticket: Ticket { passes[i].carries(ticket) <= earlier[i].carries(ticket) }
  }
}
