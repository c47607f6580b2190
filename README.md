# Order Book Lookback

A TCP server that tells analysts which orders were waiting at any instant of a market's day, and what
happened to an order between two instants. Send it hundreds of questions at once, and they share
forward passes through the day's events.

## Running it
Build the program, make up a day's log, and serve it:

    stet build
    tmp/main make-day --out day.log
    tmp/main serve --log day.log --listen 127.0.0.1:7000

Once it prints `listening on 127.0.0.1:7000`, open bash in another terminal. This asks for the two best
prices on each side at 15:00, and for the place in line of order 39000 just after 10:00:

    exec 3<>/dev/tcp/127.0.0.1/7000
    printf 'a levels 15:00:00 2\nb place 10:00:00.5 39000\n' >&3
    head -2 <&3

That prints:

    b place buy price 9985 quantity 40 orders-ahead 77 quantity-ahead 22960
    a levels buy 10155:850:3 10154:1640:8 sell 10156:3900:13 10157:36380:142

The later examples use the same connection, so run the `exec` again if you've been silent for a minute.
Ctrl-C stops the server.

`make-day` also takes `--events` (1,000,000), `--orders` (roughly how many wait at once, 20,000) and
`--seed` (1). `serve` also takes `--checkpoint-every` (50,000 events). There's no sign-in, so listen
only where every caller may see the log.

## Asking
A request is a line that begins with a tag of your choosing, and its reply begins with the same tag.
Replies come as their instants are reached, which may not be the order that you asked in.

A connection with at most ten questions unanswered is *light*, and doesn't wait for others' batches,
however those are sent. If it has no follow of its own, it doesn't wait for others' follows either.

| Request | Reply |
|-|-|
| `TAG levels TIME DEPTH` | Up to DEPTH (1 to 10,000) levels a side, best first, each as `PRICE:QUANTITY:ORDERS` |
| `TAG place TIME ID` | The order and what's ahead of it at its price, or `TAG absent` if it wasn't waiting |
| `TAG follow FROM TO ID COUNT [SKIP]` | The order's totals for that span, and up to COUNT (0 to 1,000) of its steps, after the first SKIP |
| `TAG urgent QUESTION` | The usual reply to any of those three, without waiting for ordinary batches |
| `TAG status` | `TAG status events N checkpoints N answered N passes N replayed N`, counted since startup |

A time is `HH:MM:SS`, with up to nine decimal places. A wrong argument gets `TAG error ADVICE`, and
the connection carries on. A question that a shutdown has no time for gets an error too. When the server
ends a connection, its last line is `bye REASON`, unless it had to break it off. NOTES.md has the limits.

## Closing your sending side
You may close your sending side once you've asked, and go on reading. The server can't tell that from a
script that was interrupted, so it has one rule for both. Once it sees the close, open connections'
questions don't wait for your batch. That's still answered in full, with a share of the server that
nothing can take away, and about as quickly as ever on a quiet server. But it waits for older batches of
other closed connections, so on a busy server, stay open until you have your answers. A close makes no
difference to urgent questions, or to a light connection.

A close behind many unread lines (over about 64 KB) is seen late, once the server has read most of them.
Until then, the connection counts as open.

## Following an order
A follow covers the events after FROM, up to and including those at TO. On the same connection:

    printf 'c follow 10:00:00.5 10:05:00 39000 2\n' >&3
    head -1 <&3

That prints:

    c follow steps 16 filled 0 places-lost 0 traded-ahead 0 pulled-ahead 4220 traded-behind 0 from buy:9985:40:77:22960 to buy:9985:40:63:18740; 10:00:04.998491051 34374 cancelled buy:9985:40:76:22520; 10:00:21.566347881 37833 cancelled buy:9985:40:75:22360

A place is `SIDE:PRICE:QUANTITY:ORDERS-AHEAD:QUANTITY-AHEAD`, or `absent`. A step is an event that
changes the order's place, or a trade with an order behind it in its line. It shows the event's time
and id, what happened, and the followed order's place just after. What happened is `added`,
`cancelled`, `traded`, `traded-behind`, `moved` (to another price), `grew` or `shrank`. If the id is
used again, the follow goes on with the new order. The totals cover the whole span:

| Total | Meaning |
|-|-|
| `steps` | How many there were, listed or not |
| `filled` | The quantity of this order that traded |
| `places-lost` | The times that it grew or moved |
| `traded-ahead`, `traded-behind` | The quantities that traded ahead of it and behind it, in its line |
| `pulled-ahead` | What orders ahead of it shrank by, or had when they were cancelled, grew or moved |

## Urgent questions
To get an answer while your batch is under way, put `urgent` between the question's tag and its verb:

    for id in {39001..39500}; do echo "$id follow 09:00:00 16:00:00 $id 20"; done >&3
    printf 'u urgent levels 15:00:00 2\n' >&3
    head -1 <&3

That prints the usual reply, and the 500 follows carry on:

    u levels buy 10155:850:3 10154:1640:8 sell 10156:3900:13 10157:36380:142

An urgent question doesn't wait for ordinary batches, whether they're yours or other people's. Before
anything but `levels`, `place` or `follow`, the word gets `TAG error ADVICE`. As a tag, it marks nothing.

The word can't:
- **Get a line read sooner.** Requests are read in order, and only so many are taken in at a time, such
  as 1,000 follows, or 50 with a COUNT of 1,000. Behind that many, an urgent question waits for room.
- **Overtake replies that are ready.** You have to read those first.
- **Overtake other urgent questions.** While your connection isn't light, yours can wait for any batch
  that's marked urgent too. So keep the word for the few answers that you need at once.
- **Stop other work.** Urgent questions get a share of the server, and the rest slow down meanwhile. So
  on a busy server, a long follow still takes a few times as long as it would alone.

## The log
Each line is an event, in order of time. Blank lines, and those that begin with `#`, are skipped.

| Line | Meaning |
|-|-|
| `TIME add ID buy\|sell PRICE QUANTITY` | A new order joins the back of the line at its price |
| `TIME change ID PRICE QUANTITY` | Its price, and all that it has left. If it grows or moves, it goes to the back |
| `TIME cancel ID` | It leaves |
| `TIME trade ID QUANTITY` | That much of it trades, and it leaves if that was all |

A price is a whole number of ticks, and a quantity is from 1 to 1,000,000,000.

Every event's line has to end with LF or CR LF. If the last doesn't, the log may have been cut short,
and it's refused. A cut between two lines can't be noticed: it looks like a day that ended there. A last
comment needs no ending, so a cut inside a comment isn't noticed either. A CR alone doesn't end a comment,
so any events after it on that line are skipped with it.

## How it works
The log is replayed once at startup, to check it and to keep *checkpoints* of the book in memory
(src/day.stet). A *pass* is a book that only moves forward, and skips to a checkpoint when no question
needs the events before it (src/pass.stet). Each pass has a fixed number of *seats*, which are never
freed, so newer questions can't keep it going. A question takes more of them if it's slow to answer.

A *scheduler* puts each question on a pass that hasn't gone by its time, or else on a new one
(src/scheduler.stet). It has four *lanes*, in which its oldest passes run (src/lineup.stet). In each
*round*, those do about the same work.

Questions wait in five *queues*, and move between them as their connections change (src/queues.stet):

| Queue | What it holds |
|-|-|
| Light | The questions of light connections |
| Head | The first few of a batch, which were asked while its connection was still light |
| Batch | The batches of open connections |
| Closed | The batches of clients that have closed their sending sides |
| Tail | What was left when a connection became light again |

Each queue has a scheduler for its ordinary questions, and all but the closed one have another for urgent
ones. A round gives about the same work to each of those nine that has any (src/dispatcher.stet). So at
most 36 passes hold a book at once.

A follow rides to FROM, and is then shown each event until TO (src/follow.stet), so its pass can't
skip. One that goes by a checkpoint is *long*. Long follows only join passes that were made for one,
and those get at most two of the four lanes, so newer passes may run while they wait. Other questions
share such a pass if it carries their own connection's, or has reached their checkpoint. Light
questions and tails are *shielded*: they only do the first, and keep off others' short follows too.

Connections (src/talk.stet) and the task that runs the passes (src/runner.stet) meet at src/desk.stet.
src/ending.stet says how a connection ends, and times a shutdown.

## Speed
The server uses one core, and holds the day in memory. These times are from the development machine.
A day of ten million events took 2 to 4 s and 640 MB to load.

| On that day | Time |
|-|-|
| One question | Under 10 ms |
| 500 questions | 0.6 s |
| 10,000 questions on one connection | 1 s |

| On a day of five million events, with 500,000 orders waiting | Time |
|-|-|
| 1,000 places in line | 3 s |
| A late question, just before 12,000 places | 9 s |
| A light connection's question, behind 40,000 places | Under 0.5 s |
| A follow through the whole day | 1 s |
| 500 such follows | 5 to 10 s |
| 500 such follows, with a COUNT of 1,000 | 26 s |
| A light connection's `levels`, behind 10,000 follows | 0.1 s |
| An urgent `levels`, behind its own 500 follows or twenty connections' 10,000 places | 0.2 s |
| Twenty follows, behind 20,000 whose clients had closed | 2 s |
| A light connection's question, as a thousand others close with a million waiting | Up to 2 s |
| A shutdown, with a million questions waiting | 2.3 s |

## What's proved
`stet prove` checks these for every input. They cover the code when it runs to its end: overflow, indexes
and the like are checked at run time. What counts as right is defined apart from the server's code, in
src/replay.stet for a replay, src/story.stet for a follow and src/grammar.stet for a line.

**The log**
- The day that's served has all of the log's events, as written and in order, and no others. Each of
  their lines has its ending. That assumes that the file doesn't change while it's read.
- An event is accepted just when it's possible and in order of time, and a refused one changes nothing.
  The server doesn't listen until it has accepted them all.

**Answers**
- Every answer is what a replay from the start of the day gives, whichever pass or checkpoint it came
  from, and whether or not it's urgent. A question is only refused after a signal to stop.
- That includes a follow's two places, its totals and just the steps that it asked for. At each instant
  of the span, `place` agrees with the latest step so far, listed or not, or else with the place at FROM.
- An order that's new, grows or changes price is behind all the others in its line. Otherwise nobody
  overtakes it.

**From your question to its reply.** Each stage is proved by itself, and no one proof joins them up.
- Each line that the server reads is taken just as you wrote it. A question is urgent just when its
  line's second word is `urgent`.
- Each question is passed on once and in order, before your connection waits for another line or a reply.
- No question is answered twice, and the server doesn't rest while it owes an answer to a client that's
  still there.
- Your answer goes to your connection and no other, and is sent once, with your tag. Unless your
  connection is broken off, it ends having sent as many answers as it read questions.
- Once a shutdown has told the connections to stop taking requests, none begins to read another.

**Waiting.** These are about work, as the server estimates it, and not about time.
- Newer questions can't starve yours. When it joins a scheduler, the passes there have a limited amount of
  work left. New questions can't raise it, each round lowers it, and yours has left those passes by the
  time that it's 0.
- Nor can a move from other queues raise that work, unless it brings a question that was asked before
  yours joined.
- A move takes only one connection's questions, loses none and takes none back up the list of queues.
  Their own limit starts again where they arrive.
- A pass's work is at most one for every 4,096 events in the day, plus its seats (or the slowest
  question's, if those are more).
- Until a shutdown's time is up, a round runs between one lot of new questions and the next. Those that
  join one scheduler leave the others just as they were.
- An urgent question never shares a scheduler with an ordinary one, even when it moves.
- Your new questions only join the light queue if at most ten of those that have been read from you are
  unanswered. They always do then, unless more of your input has arrived.
- A new follow that's taken as long gets a new pass, or one that was made for a long follow. A new question
  that's shielded only joins a slower kind of pass if that has a follow of its own connection's on record.

No limit is proved on how many passes are ahead of yours. A batch can wait for all the older batches in
its queue, and a long follow for all the older long follows. The estimate of work also leaves out copying
checkpoints, taking in questions, moves and departures, showing each event to the follows on a pass, and
what newer passes and other schedulers do in the same rounds.

## What's only tested
**The log and the replies**
- A good log is accepted as a whole, and a server that can't start gives its reason and exit code.
- Replies have the right text after their tags, and so do those to `status` and to mistakes.
- Checkpoints take little memory, and made-up days are plausible.

**Waiting**
- Answers come quickly, above all to urgent questions and light connections. Questions really share
  passes, schedulers get about the same work, and long follows leave lanes free.
- Unread questions count toward a light connection's ten, and the right questions move at the right moments.
- Questions count as older in the order that they're read. Yours goes ahead of newer ones when it moves,
  and is never taken off and put at the back of the same queue.
- The right follows are taken as long, light questions and tails are the ones that are shielded, and a
  pass's record of its follows is right.
- Slow, rude and departed clients don't hold up the rest, and only so much is taken in from each.

**Connections and shutdowns**
- The server wakes for each question and reply, goes on reading, and doesn't break a connection off or
  call it idle without cause.
- What's sent arrives, so a slow reader gets its last replies and its `bye`. A connection that's ending
  is closed in the end, and a newcomer to a full server is told so.
- A shutdown keeps to its times, stops taking requests after 10 s, and says `bye`.

One case is neither proved nor tested: a full server that turns a client out waits for the replies that
are on their way to it.

`stet test` runs the real program on a simulated network, with a file for each subject in src/scenes/.
Some of those tests compare generated requests with a plain model. `stet test --scripts` also runs the
built server at full size:

| Script in test/ | What it checks |
|-|-|
| answers.py | Answers equal its own replay of a million events, and follows agree with `place` |
| sharing.py | Batches, streams and follows share their passes |
| waits_behind_places.py, waits_behind_follows.py | Few answers, or little work, get ahead of a late, light or urgent question |
| waits_after_a_close.py | Closed batches don't hold up open ones, and are still answered |
| endings.py | Slow readers get all their replies after a bad line, and a full server says so |
| shutdowns.py | A shutdown loses no reply, whether clients are sending, reading slowly or waiting |
