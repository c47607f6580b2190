# Notes

## Open questions about the spec
None.

## Rules that must always hold
1. My answer is what a replay from the start of the day would give, whichever pass supplied it.
2. An order that grows or changes price goes to the back of its line. Nothing else costs it its place.
3. However many questions come after mine, light or not, they can only delay it by a limited amount.
   That holds if they're urgent, if they're follows, however long, and if mine is one. It also holds as
   my connection stops being light, becomes light again, or closes its sending side.
4. While I stay connected, each question that I ask is answered once, and nobody else gets my answer.
   If a shutdown has no time for a question, its one reply says so, and is never part of an answer.
   A shutdown takes no requests from 10 s after the signal. However the server ends my connection, if I
   keep reading, I get a whole reply to each question that it took and then `bye`, whatever I send
   meanwhile. I have to read at the pace below, and in a shutdown I have up to 20 s.
5. A client that is slow, rude or gone doesn't hold up my answers.
6. A log that can't have happened is refused, and never half used.
7. No answer ever comes from an event whose line may have been cut.
8. Other people's batches can't keep my few questions waiting, whether or not either is urgent, and
   however a batch is split into writes.
9. A follow's steps and totals are just what a replay from the start of the day gives, with none missed
   or repeated, whichever pass supplied it and wherever the checkpoints fall.
10. A follow agrees with `place` at every instant of its span.
11. The memory that a connection can tie up is bounded, even if it never reads.
12. An urgent question gets one reply, and its answer is just what it would be without the word.
13. An urgent question doesn't wait for ordinary batches, whether they're mine or other people's.
14. No connection that's ending stays open for ever.

## Other rules that a user would notice
- There's no sign-in, so anyone who can reach the port may ask.
- A log is one instrument's day. Its matching isn't checked, so a trade may be with any waiting order,
  and a bid may be above an ask.
- An instant includes all of the events at that instant.
- A time before the first event has an empty book, and one after the last has the closing book.
- An order has grown if its new quantity is above what it had left, even if it began with more.
- An id may be used again once its order has gone, and it's then a new order.
- A bad log stops the server before it listens, with the line's number and exit code 1. A log's lines
  may be up to 4,096 bytes, with their endings.
- Checkpoints are kept in memory, and made again at each start.
- A checkpoint waits for at least as many events as the book has orders, so a book that only grows
  gets almost none, and its questions are slower.
- A connection is light while it has at most ten questions unanswered, counting those that have
  arrived but aren't taken in yet. Urgent questions count like any others, here and in every limit.
- There are five queues: for light connections' questions, open connections' batches, closed ones'
  batches, and the heads and tails of batches. Urgent questions have four more, since a close makes no
  difference to them. Those that have questions waiting get about equal shares of the server's work. Within
  each, the oldest passes go first, except that passes with long follows get at most two of the four lanes.
- When a connection stops being light, its questions move to the heads. When it becomes light again, all
  that it has move to the tails, and stay there. But if it had sent more than ten together, any that are
  on a running pass finish there, so that batches go on sharing. An urgent question stays urgent. Heads and
  tails don't wait for batches, but can for other heads or tails. A light connection's new questions are light.
- Once a connection that isn't light is seen to have closed, all its ordinary questions but those among
  the tails join the closed batches.
- A question that moves goes ahead of waiting passes that have only newer ones. If it was on a running
  pass and its new queue has a lane free, it carries on from where it was. Otherwise it begins again.
- Among light questions and tails, follows get at most three lanes in all. `levels` and `place` only ride
  with follows if their own connection has one on that pass, which spans their time or comes near it.
- A pass has a seat for every 256 events in the day, and at least 10,000. A question takes one for every
  100 of its depth, or if it asks for a place, for every 25,000 orders in the day's largest book.
  A follow takes 16 more than a place.
- For seats and weights, a depth counts only up to the most levels that a side ever has that day.
- A tag is any printable ASCII without spaces. Tags may repeat, and each use gets its own reply.
- `urgent` only marks a question as a line's second word. With no question's verb after it, it's a
  mistake, and the connection stays open. A line of that one word is just a tag, so it isn't a request.
- A request ends with LF or CR LF, and may be up to 256 bytes. One that's left unfinished is ignored.
- A connection ends after a line that's too long or isn't a request (even a blank one), or when the
  client closes its sending side. Its earlier questions are answered first. It also ends after 60 s in
  which the client is silent and is owed no reply.
- The server takes in 1,000 unanswered questions from a connection, and reads the rest as it replies.
  One open connection at a time may have 10,000, and so may one that has closed. Its turn ends once all
  but 1,000 of its answers have been worked out, whether or not it has read them.
- A connection's unanswered questions may also weigh only 10,000 in all, where `levels` weighs 1 for
  every 5 of its depth, and `place` 1 for every 25,000 orders, up to 10. So with 10,000 levels a side,
  it takes in five such questions at a time. A client that sends many thousands should read as it
  sends, and never wait for a send in place of reading, since the server doesn't read while a reply is stuck.
- A client is disconnected, with no `bye`, if its system takes none of the waiting replies for 60 s, even
  as its connection ends. A system takes them in steps of up to about 360 KB, so a very slow reader is
  cut off too: 5.7 KB every 3 s is too slow, and with the usual buffers, every 2 s is enough.
- After `bye`, what a client sends is discarded. The server lets go once the client closes, or its system
  has taken nothing for 60 s.
- A follow weighs 1 for every 5 of its COUNT, and at least 10. So a connection has up to 1,000 taken in
  at a time, or 50 with a COUNT of 1,000, and only those can share a pass.
- At SIGTERM, questions are answered for 2 more seconds. After that, each that's left gets
  `TAG error the server is shutting down`. The server exits once everyone has had their replies and
  `bye`. Lines that it hadn't read by 10 s get no reply, even if they had arrived.
- In a shutdown, a client gets `bye` sooner than 10 s if it's owed nothing and nothing more has
  arrived. The server then waits until it closes, or until its system has taken everything and it has
  been silent for half a second. That's 5 s if taking everything took more than half a second.
- A shutdown needs the last 0.6 s of its 20 to exit, so clients are cut off after 19.4 s. One that
  hasn't taken its replies gets no `bye`. One that has sent part of a line has until 10 s to end it.
