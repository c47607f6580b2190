# Order Book Lookback

A TCP server that tells analysts which orders were waiting at any instant of a market's day. Send it
hundreds of questions at once, and they share forward passes through the day's events.

## Running it
Build it with `stet build`, make up a day, and serve it:

    tmp/main make-day --out day.log
    tmp/main serve --log day.log --listen 127.0.0.1:7000

`make-day` also takes `--events` (1,000,000), `--orders` (roughly how many wait at once, 20,000) and
`--seed` (1). `serve` also takes `--checkpoint-every` (50,000 events). There's no sign-in, so listen
only where every caller may see the log.

## Asking
A request is a line that begins with a tag of your choosing, and its reply begins with the same tag.
Replies come as their instants are reached, which may not be the order that you asked in. In bash:

    exec 3<>/dev/tcp/127.0.0.1/7000
    printf 'a levels 15:00:00 2\nb place 10:00:00.5 39000\n' >&3
    head -2 <&3

For the day above, that prints:

    b place buy price 9985 quantity 40 orders-ahead 77 quantity-ahead 22960
    a levels buy 10155:850:3 10154:1640:8 sell 10156:3900:13 10157:36380:142

A connection with at most ten questions unanswered is *light*, and doesn't wait for others' batches.

| Request | Reply |
|-|-|
| `TAG levels TIME DEPTH` | Up to DEPTH (1 to 10,000) levels a side, best first, each as `PRICE:QUANTITY:ORDERS` |
| `TAG place TIME ID` | The order and what's ahead of it at its price, or `TAG absent` if it wasn't waiting |
| `TAG status` | `TAG status events N checkpoints N answered N passes N replayed N`, counted since startup |

A time is `HH:MM:SS`, with up to nine decimal places. A wrong argument gets `TAG error ADVICE`, and
so does a question that a shutdown has no time for. When the server ends a connection, its last line is
`bye REASON`, unless it had to break it off. NOTES.md has the limits.

## The log
Each line is an event, in order of time. Blank lines, and those that begin with `#`, are skipped.

| Line | Meaning |
|-|-|
| `TIME add ID buy\|sell PRICE QUANTITY` | A new order joins the back of the line at its price |
| `TIME change ID PRICE QUANTITY` | Its price, and all that it has left. If it grows or moves, it goes to the back |
| `TIME cancel ID` | It leaves |
| `TIME trade ID QUANTITY` | That much of it trades, and it leaves if that was all |

A price is a whole number of ticks, and a quantity is from 1 to 1,000,000,000.

Every event's line has to end with LF or CR LF. If the last doesn't, the log may have been cut short,
and it's refused. A cut between two lines can't be noticed: it looks like a day that ended there.

## How it works
The log is replayed once at startup, to check it and to save checkpoints of the book (src/day.stet).
A pass is a book that only moves forward, and skips to a checkpoint when no question needs the events
before it (src/pass.stet). A question joins a pass that hasn't gone by its time, or else gets a new
one. In each round, the four oldest passes do about the same work. Each has a fixed number of seats,
which are never freed, so newer questions can't keep it going. A question takes more of them if it's
slow to answer (src/scheduler.stet). There are two such queues of passes, one for light connections
and one for the rest, and a round gives both about the same work (src/dispatcher.stet). So at most
eight passes hold a book at once.
Connections (src/talk.stet) and the task that runs the passes (src/runner.stet) meet at src/desk.stet.

It uses one core, and holds the day in memory. On the development machine, a day of ten million
events took 2 to 4 s and 640 MB to load. One question then took under 10 ms, 500 took 0.6 s, and
10,000 on one connection took 1 s. On a day of five million events with 500,000 orders waiting, 1,000
places in line took 3 s, and a late question just before 12,000 of them took 9 s. Behind 40,000, a
light connection's question took under half a second. A shutdown with a million waiting took 2.3 s.

## What's proved
src/replay.stet defines a replay from the start of the day, and src/grammar.stet what a line says.
The proofs are against those.

**The log**
- The day that's served has all of the log's events, as written and in order, and no others, and
  each of their lines has its ending. That assumes that the file doesn't change while it's read.
- Its events are possible and in order of time, and the server doesn't listen until it has them all.
- A day accepts an event just when it's in order and possible, and a refused one changes nothing.

**Answers**
- Every answer is what a replay gives, whichever pass or checkpoint it came from. A question is only
  refused after a signal to stop.
- An order that's new, grows or changes price is behind all the others in its line. Otherwise nobody
  overtakes it.

**From a question to its reply.** Each of these is proved by itself. No one claim joins them up.
- A connection takes each line that it reads just as written. It hands the desk each question once,
  under its own id, before it waits for another line or a reply (src/talk.stet).
- The desk passes on every question in order. It hands each reply out once, to the client that asked
  and no other, and never uses an id twice (src/desk.stet).
- The passes' task replies to no question twice, and doesn't sleep while it owes a reply to a client
  that's still there (src/runner.stet).
- A connection sends each reply that it collects once, with its question's tag. Unless it's broken
  off, it ends having sent as many of those as it read questions (src/talk.stet).

**Waiting**
- When a queue gets a question, its passes that are unfinished then have a limited amount of work left.
  Later questions can't raise it, each round lowers it, and the question has left the queue by the time
  that it's 0. For each pass, it's at most one for every 4,096 events in the day, plus the seats that a
  pass has, or that the slowest question takes if that's more.
- Questions that join one queue leave the other just as it was, and every round lowers the work in both.
- A connection only puts questions in the light queue while it has at most ten unanswered, and it always
  does then if it has no more input in hand.
- When a connection becomes light, its own questions may move to the light queue, where their bound
  starts again. Nobody else's move, none is lost, and none moves back.
- That work is the scheduler's own estimate, and not a time. It leaves out copying checkpoints, taking
  in questions and departures, and what newer passes and the other queue do in the same rounds.
- Until a shutdown's time is up, a round runs between one batch of new questions and the next.

These cover calls that return. Overflow, indexes and the like are checked at run time.

## What's only tested
- That a good log is accepted as a whole, and the message for a bad one.
- The text of a reply after its tag, and the replies to `status` and to mistakes.
- That a waiting task is woken, that a connection goes on reading, and that it isn't broken off or
  called idle without cause.
- How long a question waits. test/backlog.py counts the replies that get ahead of one that's just
  after a flood, and test/crowd.py those ahead of light ones, and of a batch among light ones. A batch
  behind many clients' older batches can still wait for all of them.
- That the two queues get about the same work, how unread questions count toward the ten, and which
  questions move when a connection becomes light.
- That slow, rude and departed clients don't hold up the rest, and how much is taken in from each.
- The timing of a shutdown, its goodbyes, and that questions which had arrived but weren't yet read get
  replies. test/crowd.py shuts down with a million waiting.
- That passes really share work, in a batch or a stream, that checkpoints take little memory, and
  that made-up days are plausible.

src/main.tests compares three clients' generated requests with a plain model, and test/load.py compares
the built server's answers with its own replay of a million events.
