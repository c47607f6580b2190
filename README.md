# Order Book Lookback

A TCP server that tells analysts which orders were waiting at any instant of a market's day, and what
happened to an order between two instants. Send it hundreds of questions at once, and they share
forward passes through the day's events.

## Running it
Build it with `stet build`, make up a day, and serve it:

    tmp/main make-day --out day.log
    tmp/main serve --log day.log --listen 127.0.0.1:7000

`make-day` also takes `--events` (1,000,000), `--orders` (roughly how many wait at once, 20,000) and
`--seed` (1). `serve` also takes `--checkpoint-every` (50,000 events). There's no sign-in, so listen
only where every caller may see the log.

## Asking
A request is a line that begins with a tag of your choosing, and its reply begins with the same tag.
Replies come as their instants are reached, which may not be the order that you asked in. In bash:

    exec 3<>/dev/tcp/127.0.0.1/7000
    printf 'a levels 15:00:00 2\nb place 10:00:00.5 39000\n' >&3
    head -2 <&3

For the day above, that prints:

    b place buy price 9985 quantity 40 orders-ahead 77 quantity-ahead 22960
    a levels buy 10155:850:3 10154:1640:8 sell 10156:3900:13 10157:36380:142

A connection with at most ten questions unanswered is *light*, and doesn't wait for others' batches,
however those are sent. If it has no follow of its own, it doesn't wait for others' follows either.

| Request | Reply |
|-|-|
| `TAG levels TIME DEPTH` | Up to DEPTH (1 to 10,000) levels a side, best first, each as `PRICE:QUANTITY:ORDERS` |
| `TAG place TIME ID` | The order and what's ahead of it at its price, or `TAG absent` if it wasn't waiting |
| `TAG follow FROM TO ID COUNT [SKIP]` | The order's totals for that span, and up to COUNT (0 to 1,000) of its steps, after the first SKIP |
| `TAG urgent QUESTION` | The usual reply to any of those three, without waiting for ordinary batches |
| `TAG status` | `TAG status events N checkpoints N answered N passes N replayed N`, counted since startup |

A time is `HH:MM:SS`, with up to nine decimal places. A wrong argument gets `TAG error ADVICE`, and
so does a question that a shutdown has no time for. When the server ends a connection, its last line is
`bye REASON`, unless it had to break it off. NOTES.md has the limits.

## Closing your sending side
You may close your sending side once you've asked, and go on reading. The server can't tell that from a
script that was interrupted, so it has one rule for both. Once it sees the close, open connections'
questions don't wait for your batch. That's still answered in full, with a share of the server that
nothing can take away, and about as quickly as ever on a quiet server. But it waits for older batches of
other closed connections, so on a busy server, stay open until you have your answers. A close makes no
difference to urgent questions, or to a light connection.

A close behind many unread lines (over about 64 KB) is seen late, once the server has read most of them.
Until then, the connection counts as open.

## Following an order
A follow covers the events after FROM, up to and including those at TO. On the same connection:

    printf 'c follow 10:00:00.5 10:05:00 39000 2\n' >&3
    head -1 <&3

That prints:

    c follow steps 16 filled 0 places-lost 0 traded-ahead 0 pulled-ahead 4220 traded-behind 0 from buy:9985:40:77:22960 to buy:9985:40:63:18740; 10:00:04.998491051 34374 cancelled buy:9985:40:76:22520; 10:00:21.566347881 37833 cancelled buy:9985:40:75:22360

A place is `SIDE:PRICE:QUANTITY:ORDERS-AHEAD:QUANTITY-AHEAD`, or `absent`. A step is an event that
changes the order's place, or a trade with an order behind it in its line. It shows the event's time
and id, what happened, and the followed order's place just after. What happened is `added`,
`cancelled`, `traded`, `traded-behind`, `moved` (to another price), `grew` or `shrank`. If the id is
used again, the follow goes on with the new order. The totals cover the whole span:

| Total | Meaning |
|-|-|
| `steps` | How many there were, listed or not |
| `filled` | The quantity of this order that traded |
| `places-lost` | The times that it grew or moved |
| `traded-ahead`, `traded-behind` | The quantities that traded ahead of it and behind it, in its line |
| `pulled-ahead` | What orders ahead of it shrank by, or had when they were cancelled, grew or moved |

## Urgent questions
To get an answer while your batch is under way, put `urgent` between the question's tag and its verb:

    for id in {39001..39500}; do echo "$id follow 09:00:00 16:00:00 $id 20"; done >&3
    printf 'u urgent levels 15:00:00 2\n' >&3
    head -1 <&3

That prints the usual reply, and the 500 follows carry on:

    u levels buy 10155:850:3 10154:1640:8 sell 10156:3900:13 10157:36380:142

An urgent question doesn't wait for ordinary batches, whether they're yours or other people's. Before
anything but `levels`, `place` or `follow`, the word gets `TAG error ADVICE`. As a tag, it marks nothing.

The word can't:
- **Get a line read sooner.** Requests are read in order, and only so many are taken in at a time, such
  as 1,000 follows, or 50 with a COUNT of 1,000. Behind that many, an urgent question waits for room.
- **Overtake replies that are ready.** You have to read those first.
- **Overtake other urgent questions.** While your connection isn't light, yours can wait for any batch
  that's marked urgent too. So keep the word for the few answers that you need at once.
- **Stop other work.** Urgent questions get a share of the server, and the rest slow down meanwhile. So
  on a busy server, a long follow still takes a few times as long as it would alone.

## The log
Each line is an event, in order of time. Blank lines, and those that begin with `#`, are skipped.

| Line | Meaning |
|-|-|
| `TIME add ID buy\|sell PRICE QUANTITY` | A new order joins the back of the line at its price |
| `TIME change ID PRICE QUANTITY` | Its price, and all that it has left. If it grows or moves, it goes to the back |
| `TIME cancel ID` | It leaves |
| `TIME trade ID QUANTITY` | That much of it trades, and it leaves if that was all |

A price is a whole number of ticks, and a quantity is from 1 to 1,000,000,000.

Every event's line has to end with LF or CR LF. If the last doesn't, the log may have been cut short,
and it's refused. A cut between two lines can't be noticed: it looks like a day that ended there. A last
comment needs no ending, so a cut inside a comment isn't noticed either. A CR alone doesn't end a comment,
so any events after it on that line are skipped with it.

## How it works
The log is replayed once at startup, to check it and to save checkpoints of the book (src/day.stet).
A pass is a book that only moves forward, and skips to a checkpoint when no question needs the events
before it (src/pass.stet). A question joins a pass that hasn't gone by its time, or else gets a new
one. In each round, the four oldest passes do about the same work. Each has a fixed number of seats,
which are never freed, so newer questions can't keep it going. A question takes more of them if it's
slow to answer (src/scheduler.stet). There are nine such queues of passes: for light connections,
open connections' batches and closed ones', for the *heads* of batches, which were asked while their
connections were still light, for the *tails* that are left as they become light again, and four for
urgent questions. A round gives about the same work to each that has any (src/dispatcher.stet). So at
most 36 passes hold a book at once.

A follow rides to FROM, and is then shown each event until TO (src/follow.stet), so its pass can't
skip. One that goes by a checkpoint is *long*. Long follows only join passes that were made for one,
and those get at most two of a queue's four lanes, so newer passes may run while they wait. Other
questions share such a pass if it carries their own connection's, or has reached their checkpoint.
Light questions and tails only do the first, and keep off others' short follows in the same way.

Connections (src/talk.stet) and the task that runs the passes (src/runner.stet) meet at src/desk.stet.
A connection that's ending stays open until its client has taken its replies (src/goodbye.stet).

It uses one core, and holds the day in memory. On the development machine, a day of ten million
events took 2 to 4 s and 640 MB to load. One question then took under 10 ms, 500 took 0.6 s, and
10,000 on one connection took 1 s. On a day of five million events with 500,000 orders waiting, 1,000
places in line took 3 s, and a late question just before 12,000 of them took 9 s. Behind 40,000, a
light connection's question took under half a second. A shutdown with a million waiting took 2.3 s.
A follow through all of that day took 1 s, and 500 took 5 s, or 26 s with a COUNT of 1,000. Behind
10,000 of them, a light connection's `levels` took 0.1 s. An urgent `levels` took 0.2 s, behind its own
connection's 500 follows or twenty connections' 10,000 places. Twenty follows took 2 s behind 20,000
whose clients had closed. When a thousand connections closed at once with a million questions, moving
those held up a light one for up to 2 s.

## What's proved
src/replay.stet defines a replay from the start of the day, src/story.stet a follow's steps and totals,
and src/grammar.stet what a line says. The proofs are against those.

**The log**
- The day that's served has all of the log's events, as written and in order, and no others, and
  each of their lines has its ending. That assumes that the file doesn't change while it's read.
- Its events are possible and in order of time, and the server doesn't listen until it has them all.
- A day accepts an event just when it's in order and possible, and a refused one changes nothing.

**Answers**
- Every answer is what a replay gives, whichever pass or checkpoint it came from. A question is only
  refused after a signal to stop.
- That includes a follow's two places, its totals and just the steps that it asked for. At each instant
  of the span, `place` agrees with the latest step so far, listed or not, or else with the place at FROM.
- That holds for urgent questions too, and the word makes no difference to which answer is right.
- An order that's new, grows or changes price is behind all the others in its line. Otherwise nobody
  overtakes it.

**From a question to its reply.** Each of these is proved by itself. No one claim joins them up.
The *desk* is where connections leave their questions and collect their replies.
- A connection takes each line that it reads just as written. It hands the desk each question once,
  under its own id, before it waits for another line or a reply (src/talk.stet).
- A question is taken as urgent just when its line's second word is `urgent` (src/protocol.stet).
- A connection only begins to read a request if the desk says that it's open. That a shutdown closes
  the desk is only tested.
- The desk passes on every question in order. It hands each reply out once, to the client that asked
  and no other, and never uses an id twice (src/desk.stet).
- The passes' task replies to no question twice, and doesn't sleep while it owes a reply to a client
  that's still there (src/runner.stet).
- A connection sends each reply that it collects once, with its question's tag. Unless it's broken
  off, it ends having sent as many of those as it read questions (src/talk.stet). That they arrive
  is only tested.

**Waiting.** These are about queues and work. That any answer comes quickly, even an urgent or a light
connection's, is only tested.
- Newer questions can't starve yours. When it joins a queue, the passes there have a limited amount of
  work left. New questions can't raise it, each round lowers it, and yours has left those passes by
  the time that it's 0. That it's never taken off and put at the back of the same queue is only tested.
- Finding a seat for a question from another queue can only raise that work if it was asked before yours
  joined. That the rest of a move doesn't raise it, that questions are numbered in the order that they're
  read, and that yours goes ahead of newer ones when it moves, are only tested.
- A pass's work is at most one for every 4,096 events in the day, plus its seats (or the slowest
  question's, if those are more). No limit is proved on how many passes are ahead of yours.
- That work is the scheduler's own estimate, and not a time. It leaves out copying checkpoints, taking
  in questions, moves and departures, showing each event to the follows that have seats, and what newer
  passes and the other queues do in the same rounds.
- Until a shutdown's time is up, a round runs between one batch of new questions and the next.
- New questions that join one queue leave the others just as they were, and every round lowers the work
  in all.
- An urgent question never joins the same queue as an ordinary one, even when it moves.
- A connection's new questions only join the light queues if at most ten that it has read are
  unanswered. They always do then, unless it has more input in hand.
- Moving a connection's questions to another queue moves nobody else's, loses none and moves none back.
  Their bound starts again there. That they move at the right moments is only tested.
- A new follow that's taken as long gets a new pass, or one that was made for a long follow. In a queue
  that shields questions from follows, a new one only joins a slower kind of pass if that has a follow
  of its own connection's on record. That the light queues and the tails' do so, and that the record is
  right, is only tested.

These cover calls that return. Overflow, indexes and the like are checked at run time.

## What's only tested
- That a good log is accepted as a whole, and the message for a bad one.
- The text of a reply after its tag, and the replies to `status` and to mistakes.
- That a waiting task is woken, that a connection goes on reading, and that it isn't broken off or
  called idle without cause.
- How long a question waits. test/backlog.py counts the replies that get ahead of one that's just
  after a flood, and test/crowd.py those ahead of light ones, and of a batch among light ones. A batch
  behind many clients' older batches can still wait for all of them, and a long follow for all the
  older ones in its queue. That long follows leave lanes free is only tested too. test/crowd.py and
  test/follows.py also count the replies that get ahead of an urgent question. test/waits.py counts the
  work that's done during a wait behind streamed batches, closed ones and light connections' follows.
- That the queues get about the same work, how unread questions count toward the ten, which questions
  move when a connection becomes light, and which follows are taken as long.
- That slow, rude and departed clients don't hold up the rest, and how much is taken in from each.
- That a slow reader gets its last replies and its goodbye (test/endings.py), and that an ending
  connection is closed in the end. The goodbye of a full server isn't tested.
- The timing of a shutdown, its goodbyes, and that it goes on reading for up to 10 s. test/crowd.py
  shuts down with a million waiting, and test/shutdown.py with clients that keep sending.
- That passes really share work, in a batch or a stream, that checkpoints take little memory, and
  that made-up days are plausible.

src/main.tests compares three clients' generated requests with a plain model, and test/load.py compares
the built server's answers with its own replay of a million events. test/follows.py checks 500 follows
against `place`, and against the replies that some get alone.
