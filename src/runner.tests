import ./tickets { ticket_at }

const crowd = 10_000

// A test counts processor time in steps, so this doesn't depend on the machine's speed.
fn expect_quick(work: concurrent fn()) {
  tasks.isolated(limits: tasks.Limits { cpu: :total(200ms) }, work)
}

test "a crowd that leaves at once doesn't hold up a client that stays" {
  expect_quick(() => {
    day = Day.new(1)
    var dispatcher = Dispatcher.new(day, Limits { seats: 500 })
    for client in 0..crowd {
      dispatcher.ask_all(List.filled(2, ticket_at(0, client: client)), :batch)
    }

    take_in(edit dispatcher, List.filled_by(crowd - 1, n => Notice.left(n + 1)))
    expect dispatcher.refuse_all().map(reply => reply.ticket.client) == List.filled(2, 0)
  })
}

test "however clients ask and leave, it takes little time and loses nobody else's questions" {
  (bursts, burst_size) = each((0, 0), (1, 2), (2, 1))  // What each client in the crowd asks.
  (leaving_together, seats) = each((1, 100), (crowd, 100), (crowd, 2000))
  day = Day.new(1)
  var backlog = Dispatcher.new(day, Limits { seats })
  backlog.ask_all(List.filled(crowd, ticket_at(0, client: 0)), :batch)
  for _ in 0..bursts {
    for client in 1..=crowd {
      backlog.ask_all(List.filled(burst_size, ticket_at(0, client: client)), :batch)
    }
  }

  expect_quick(() => {
    var dispatcher = copy backlog
    for batch in 0..crowd / leaving_together {
      first = 1 + batch * leaving_together
      take_in(edit dispatcher, List.filled_by(leaving_together, n => Notice.left(first + n)))
    }

    expect dispatcher.refuse_all().map(reply => reply.ticket.client) == List.filled(crowd, 0)
  })
}
