# Reviews

## 2027-01-08, at 269e804
Two bugs: a connection that's ending can lose its replies, and a few quick questions can sit through
other people's follows. No whole reply was wrong, and nothing panicked.

The *usual day* is `make-day` with its defaults, and the *large day* has `--events 5000000 --orders
500000`. A *day's follow* is `TAG follow 09:00:00 16:00:00 ID 20`, with an id drawn from 1 to 2,000,000.
The clients were on the loopback address, with the system's usual buffers.

### Bugs
**1. A shutdown loses the replies of a client that keeps reading, and asks something now and then.**
- Input: on the usual day, send `q0 levels 15:00:00 200` to `q49 levels 15:00:00 200` together. Read
  a reply every 0.3 s, which takes 15 s in all, and after every fourth send `r levels 15:00:00 1`.
  Send SIGTERM 1 s after the fifty, when `status` on another connection shows `answered 50`.
- Right: all fifty replies, and then `bye shutting down`. Rule 4 in NOTES.md says "If I keep reading,
  I get a reply to each that it took and then `bye`, even if I'm still sending. I have up to 20 s".
- Seen, in three runs of three: 34 replies, then a part of the 35th that ends `10134:18380:`, and no
  `bye`. The connection was reset. The server had exited with code 0, 3.8 s after the signal. It's the
  same with a question every 3 s. A client that sends nothing more, or sends after every reply, gets it all.
- A mistyped verb loses replies too, with no shutdown. Put `x level 10:00:00 5` after the fifty, and
  send no signal. NOTES.md says "Its earlier questions are answered first", so fifty replies and
  `bye not a request` are right. The same client got 34 and a part of the next, and no `bye`, in three
  runs of three. So did one that sent a question after every reply.

**2. A light connection's `levels` questions sit through other people's follows, even if they're urgent.**
- Input: on the large day, two connections send a day's follow each, 50 ms apart. After another 50 ms,
  fifty more send ten each. Wait until 0.3 s after the first two have their replies. A new connection
  then sends ten `a levels TIME 5` together, for 09:40:00, 09:50:00, 10:05:00, 10:25:00, 10:50:00,
  11:30:00, 12:30:00, 13:30:00, 14:30:00 and 15:30:00, in that order.
- Right: about 1.2 s, which is what the same ten take there when they're sent latest first. README.md
  says that other questions share a long follow's pass "if it carries their own connection's, or has
  reached their checkpoint". This connection has no follow, and the 500 have only just set off.
- Seen, in three runs of three: 6.5 to 6.9 s, about as long as 500 follows take. With `urgent` on every
  line, it's 6.4 to 6.8 s, against 1.2 to 1.5 s.

### For the owner to decide
- **Should a batch carry on after its client has closed the connection?** On the large day, twenty
  connections each sent 1,000 day's follows and closed 0.5 s later, as a script does when it's
  interrupted. Another's twenty follows then took 72 s, against 1.6 s if the twenty had reset their
  connections. Rule 5 says that a client that's gone doesn't hold up my answers. But NOTES.md also
  promises answers to one that only closes its sending side, and the two look alike until a reply is sent.
- **May the word `urgent` make a question slower?** README.md says that it can wait for urgent batches.
  On the large day, twenty connections each sent 500 urgent places. On another, which had 500 day's
  follows under way, `a levels 09:45:00 5` took 0.6 s, and then the same question with the word took 16 s.
- **Should an ordinary batch be able to keep an urgent line from being read?** The ticket allows it, but
  a batch of 500 is enough. On the large day, an urgent `levels` took 0.15 s behind its connection's 500
  follows with a COUNT of 20, and 6.6 s when their COUNT was 100.

### Tried, with nothing wrong
- 25,604 questions on forty random logs, against a separate replay. Six clients asked at once, in
  bursts of 1 to 50, with half of the questions urgent. The logs had ties, ids used again, the largest
  ids, prices and quantities, and `--checkpoint-every` from 1 to 50,000. `answered` was exact.
- README.md's questions `a` to `c`, and the urgent question in the ticket's cases 5 and 6 (0.15 s at most).
- `urgent` as a tag, twice, alone, in capitals and with wrong arguments. Tabs, CR LF, bad UTF-8, an
  unfinished line, and lines of 256 and 257 bytes.
- An urgent question behind 1, 9, 10, 11, 20 and 999 of its connection's follows, among floods of
  `status` and of mistakes (0.3 s), and just after 900 connections had sent 999 questions each (1.5 s).
- A shutdown with all four queues busy and clients that only read. 400,000 questions with long tags on
  one connection. Fifty clients that never read their 10,000-level replies, where memory stayed level.
- Logs that are empty, cut short, impossible, piped in, reached by a link, or emptied while being served.

## 2027-01-08, a second review, at 87fe39d
Two more bugs, both about waiting: a slow reader holds up other people's large batches, and a batch
that's sent a line at a time holds up a light connection's follow. No whole reply was found wrong, and
nothing panicked. The code hasn't changed since the review above, whose terms are used here.

### Bugs
**1. One slow reader makes another's large batch about eight times slower, and holds up its urgent question.**
- Input: on the large day, one connection sends `q0 levels 10:00:00 20` to `q19999 levels 10:00:00 20`,
  and meanwhile reads a reply every 20 ms. After 5 s, another sends 10,000 `a levels TIME 5` together,
  with times drawn from 09:30:00 to 16:00:00, and reads promptly. Half a second later, it sends
  `u urgent levels 15:00:00 5`.
- Right: 2.1 to 2.7 s for the batch and about 0.2 s for `u`, as without the first connection. Rule 5 in
  NOTES.md says "A client that is slow, rude or gone doesn't hold up my answers". The server isn't busy
  with the slow reader: it used no processor time in the 3 s that were measured. NOTES.md does let only
  one connection at a time have 10,000 questions taken in, but rule 5 makes no exception for that.
- Seen, in three runs of three: 17 to 20 s for the batch, and 15 to 18 s for `u`. A batch of 3,000 took
  6 to 7 s in place of 2.5 s, and one of 1,000 was no slower. A client that sent 100,000 questions and
  read nothing slowed the batch as much. Once the slow reader had left, the batch took 2.3 s again.

**2. One batch that's sent a line at a time keeps a light connection's follow waiting.**
- Input: on the large day, one connection sets TCP_NODELAY and sends 200 day's follows, each in its own
  write, 1 ms apart. Half a second after the last, a new connection sends
  `a follow 09:30:00 09:40:00 7 20`.
- Right: about 0.05 s, which is what it takes when the 200 are sent in one write. Rule 8 says "Other
  people's batches can't keep my few questions waiting". NOTES.md does say that a question that was
  asked while its connection was light stays light, but rule 8 doesn't depend on how a batch is sent.
- Seen, in three runs of three: 3.2 to 4.0 s. With fifty such batches, and the question asked five times
  in turn, the first or second took 8.5 to 10 s. With one write for each batch, none took over 0.06 s.

### For the owner to decide
- **How slowly may a client read?** On the usual day, send `q0 levels 15:00:00 200` to
  `q99 levels 15:00:00 200` together, send nothing more, and read a reply (5.7 KB) every 3 s. In three
  runs of three, the client got 34 replies and then a reset, with no `bye`. At a reply every 2 s, it got
  all of a larger batch. NOTES.md only says that one that "reads nothing for 60 s" is disconnected. This
  is the server library's documented `write_timeout`, so it isn't counted as a bug, but it loses replies.
- **Should a log that's cut in the middle of a comment be refused?** One that ends `# par`, with no line
  ending, is served with no warning, though the cut can be seen and any later events are missing. A short
  log that begins with a comment, and has only CR between its lines, is served as an empty day.

### Tried, with nothing wrong
- A hundred orders' follows, read in 306 pages by SKIP, and split at a step's own instant. The steps and
  totals agreed with the whole. The largest SKIP, and the day's first and last nanoseconds.
- 3,000 mixed questions in pieces of 1 to 29 bytes got the same replies as in one write. A line that took
  two minutes to type was answered, and silent clients got `bye idle` at 60 s, with or without part of a line.
- 6,000 mixed requests and then a closed sending side, alone or after a blank or overlong line, each with
  no signal, SIGTERM and SIGINT. All 6,000 replies came every time. A restart on the same port worked at once.
- Fifty connections flooding `status` or mistakes slowed a question about threefold, and no more.
- Million-event logs with ids that are multiples of 2^32 or 2^43, one line of 200,000 orders, 200,000
  levels, and 50,000 levels that empty out. With `--checkpoint-every` as low as 1, none took over 260 MB.
- Batches of 500 follows of a minute, an hour and a day, and of `levels` latest first, together or streamed.
- Logs with byte order marks, UTF-16, trailing NULs, a repeated line, lines of 4,096 and 4,097 bytes, and
  prices such as `+5`, `010`, `1e2` and 2^63. A folder or a missing file as the log.
- `make-day` with 0 and 1 events, 0 and 5,000,000 orders, the lowest seed, and through a link. It refuses a
  pipe. When it's interrupted, the old log is kept, though a hidden temporary file can be left beside it.
