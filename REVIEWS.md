# Reviews

## 2027-01-08, at 269e804
Two bugs: a connection that's ending can lose its replies, and a few quick questions can sit through
other people's follows. No whole reply was wrong, and nothing panicked.

The *usual day* is `make-day` with its defaults, and the *large day* has `--events 5000000 --orders
500000`. A *day's follow* is `TAG follow 09:00:00 16:00:00 ID 20`, with an id drawn from 1 to 2,000,000.
The clients were on the loopback address, with the system's usual buffers.

### Bugs
**1. A shutdown loses the replies of a client that keeps reading, and asks something now and then.**
- Input: on the usual day, send `q0 levels 15:00:00 200` to `q49 levels 15:00:00 200` together. Read
  a reply every 0.3 s, which takes 15 s in all, and after every fourth send `r levels 15:00:00 1`.
  Send SIGTERM 1 s after the fifty, when `status` on another connection shows `answered 50`.
- Right: all fifty replies, and then `bye shutting down`. Rule 4 in NOTES.md says "If I keep reading,
  I get a reply to each that it took and then `bye`, even if I'm still sending. I have up to 20 s".
- Seen, in three runs of three: 34 replies, then a part of the 35th that ends `10134:18380:`, and no
  `bye`. The connection was reset. The server had exited with code 0, 3.8 s after the signal. It's the
  same with a question every 3 s. A client that sends nothing more, or sends after every reply, gets it all.
- A mistyped verb loses replies too, with no shutdown. Put `x level 10:00:00 5` after the fifty, and
  send no signal. NOTES.md says "Its earlier questions are answered first", so fifty replies and
  `bye not a request` are right. The same client got 34 and a part of the next, and no `bye`, in three
  runs of three. So did one that sent a question after every reply.

**2. A light connection's `levels` questions sit through other people's follows, even if they're urgent.**
- Input: on the large day, two connections send a day's follow each, 50 ms apart. After another 50 ms,
  fifty more send ten each. Wait until 0.3 s after the first two have their replies. A new connection
  then sends ten `a levels TIME 5` together, for 09:40:00, 09:50:00, 10:05:00, 10:25:00, 10:50:00,
  11:30:00, 12:30:00, 13:30:00, 14:30:00 and 15:30:00, in that order.
- Right: about 1.2 s, which is what the same ten take there when they're sent latest first. README.md
  says that other questions share a long follow's pass "if it carries their own connection's, or has
  reached their checkpoint". This connection has no follow, and the 500 have only just set off.
- Seen, in three runs of three: 6.5 to 6.9 s, about as long as 500 follows take. With `urgent` on every
  line, it's 6.4 to 6.8 s, against 1.2 to 1.5 s.

### For the owner to decide
- **Should a batch carry on after its client has closed the connection?** On the large day, twenty
  connections each sent 1,000 day's follows and closed 0.5 s later, as a script does when it's
  interrupted. Another's twenty follows then took 72 s, against 1.6 s if the twenty had reset their
  connections. Rule 5 says that a client that's gone doesn't hold up my answers. But NOTES.md also
  promises answers to one that only closes its sending side, and the two look alike until a reply is sent.
- **May the word `urgent` make a question slower?** README.md says that it can wait for urgent batches.
  On the large day, twenty connections each sent 500 urgent places. On another, which had 500 day's
  follows under way, `a levels 09:45:00 5` took 0.6 s, and then the same question with the word took 16 s.
- **Should an ordinary batch be able to keep an urgent line from being read?** The ticket allows it, but
  a batch of 500 is enough. On the large day, an urgent `levels` took 0.15 s behind its connection's 500
  follows with a COUNT of 20, and 6.6 s when their COUNT was 100.

### Tried, with nothing wrong
- 25,604 questions on forty random logs, against a separate replay. Six clients asked at once, in
  bursts of 1 to 50, with half of the questions urgent. The logs had ties, ids used again, the largest
  ids, prices and quantities, and `--checkpoint-every` from 1 to 50,000. `answered` was exact.
- README.md's questions `a` to `c`, and the urgent question in the ticket's cases 5 and 6 (0.15 s at most).
- `urgent` as a tag, twice, alone, in capitals and with wrong arguments. Tabs, CR LF, bad UTF-8, an
  unfinished line, and lines of 256 and 257 bytes.
- An urgent question behind 1, 9, 10, 11, 20 and 999 of its connection's follows, among floods of
  `status` and of mistakes (0.3 s), and just after 900 connections had sent 999 questions each (1.5 s).
- A shutdown with all four queues busy and clients that only read. 400,000 questions with long tags on
  one connection. Fifty clients that never read their 10,000-level replies, where memory stayed level.
- Logs that are empty, cut short, impossible, piped in, reached by a link, or emptied while being served.
