# Notes

## Open questions about the spec
None.

## Rules that must always hold
1. My answer is what a replay from the start of the day would give, whichever pass supplied it,
   wherever the checkpoints fall, and whether or not it's urgent. So a follow misses and repeats no
   step, and agrees with `place` at every instant of its span.
2. An order that grows or changes price goes to the back of its line. Nothing else costs it its place.
3. A log that can't have happened is refused, and never half used. No answer comes from an event whose
   line may have been cut.
4. While I stay connected, each question that the server takes from me gets one whole reply, and nobody
   else gets it. However the server ends my connection, I get those replies and then `bye`, whatever I
   send meanwhile, so long as I read within the limits under "Endings".
5. However many questions come after mine, they can only delay it by a limited amount. That holds for
   every kind of question, mine or theirs, and however mine moves between queues.
6. Other people's batches can't keep my few questions waiting, whether or not either is urgent, and
   however a batch is split into writes. Nor can any ordinary batch, even mine, keep an urgent one waiting.
7. A client that is slow, rude or gone doesn't hold up my answers.
8. The memory that a connection can tie up is bounded, even if it never reads.
9. No connection that's ending stays open for ever.

## Other rules that a user would notice
### The log
- A log is one instrument's day. Its matching isn't checked, so a trade may be with any waiting order,
  and a bid may be above an ask.
- An instant includes all of the events at that instant. A time before the first event has an empty
  book, and one after the last has the closing book.
- An order has grown if its new quantity is above what it had left, even if it began with more.
- An id may be used again once its order has gone, and it's then a new order.
- A log's lines may be up to 4,096 bytes, with their endings.
- A server that can't start says why on standard error, with the line's number if the log is bad. Its
  exit code is 2 for a bad option, and otherwise 1.
- A checkpoint waits for at least as many events as the book has orders, so a book that only grows
  gets almost none, and its questions are slower.

### Requests
- A request ends with LF or CR LF, and may be up to 256 bytes. One that's left unfinished is ignored.
- A tag is any printable ASCII without spaces. Tags may repeat, and each use gets its own reply.

### How much is taken in
- The server takes in 1,000 unanswered questions from a connection, and reads the rest as it replies.
  One open connection at a time may have 10,000, and so may one that has closed. Its turn ends once all
  but 1,000 of its answers have been worked out, whether or not it has read them.
- A connection's unanswered questions may also weigh only 10,000 in all. `levels` weighs 1 for every 5
  of its depth, and `place` 1 for every 25,000 orders in the day's largest book, up to 10. A follow
  weighs 1 for every 5 of its COUNT, and at least 10.
- A pass has a seat for every 256 events in the day, and at least 10,000. `levels` takes one for every
  100 of its depth, `place` one for every 25,000 orders in the largest book, and a follow 16 more than that.
- For seats and weights, a depth counts only up to the most levels that a side ever has that day.
- Urgent questions count like any others in every limit.
- The server doesn't read while a reply is stuck. So a client that sends many thousands should read as
  it sends, and never wait for a send in place of reading.

### Queues
- A light connection's ten questions include those that have arrived but aren't taken in yet.
- A batch that never has over ten unanswered is a light connection, so its follows can take the lanes
  that other light connections' long follows need.
- When a connection stops being light, its light questions move to the heads. When it becomes light
  again, all that it has move to the tails, and stay there. But if it had sent more than ten together,
  any that are on a running pass finish there. Its new questions are then light.
- Once a connection that isn't light is seen to have closed, all its ordinary questions but those among
  the tails move to the closed batches.
- Heads and tails don't wait for batches, but can for other heads or tails.
- A question that moves goes ahead of waiting passes that have only newer ones. If it was on a running
  pass and a lane is free where it's going, it carries on from where it was. Otherwise it begins again.
- Among light questions and tails, follows get at most three of the four lanes. `levels` and `place` only
  ride with follows if their own connection has one on that pass, which spans their time or comes near it.

### Endings
- A connection ends after a line that's too long or isn't a request (even a blank one, or a tag alone),
  or when the client closes its sending side, which gets no `bye`. It also ends after 60 s in which the
  client is silent and is owed no reply. A client that there's no room for gets `bye server full`.
- A client is cut off, with no `bye`, if its system takes none of the waiting replies for 60 s. A system
  takes them in steps of up to about 360 KB, so a very slow reader is cut off too: 5.7 KB every 3 s is
  too slow, and with the usual buffers, every 2 s is enough.
- A client that's stuck sending megabytes, before its bad line is read, is also cut off after 60 s.
- After `bye`, what a client sends is discarded. The server lets go once the client closes, or its system
  has taken nothing for 60 s.
- SIGTERM or SIGINT begins a shutdown, and the server exits with code 0 once it has let everyone go.

  | After the signal | What happens |
  |-|-|
  | At any time | A client that's owed nothing, and has sent nothing more, gets `bye`. After a `bye`, the server also lets go once the client's system has taken everything and it has been silent for half a second, or for 5 s if taking everything took more than half a second. It may still have replies to read then, and its later sends fail. |
  | 2 s | From now on, each question that's left gets `TAG error the server is shutting down`. |
  | 10 s | No more lines are read, even if they have arrived in whole or in part, and those get no reply. |
  | 19.4 s | A client that hasn't taken its replies is cut off, with no `bye`. |
  | 19.6 s | So is one that had only its `bye` left to be sent, or hasn't been let go since. |
  | 20 s | The server has exited. |
