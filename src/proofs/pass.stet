// What the proofs about a pass's followers need.
part of pass

spec fn are_the_same_follows(now: [Follower], earlier: [Follower]) -> Bool {
  now.size == earlier.size and every i in 0..now.size {
    now[i].ticket == earlier[i].ticket
      and now[i].span == earlier[i].span
      and now[i].start == earlier[i].start
      and now[i].stop == earlier[i].stop
  }
}

proof fn later_is_further(events: [Event], time: Int, later: Int) {
  require time <= later
  claim events.filter(past => past.time <= time).size
    <= events.filter(past => past.time <= later).size
}
