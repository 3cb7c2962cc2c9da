# Village Sawmill Carriage

This is a simulated band sawmill, on which a forest group's sawyers can train without wasting logs. You scan a log and order some boards. The mill proposes a cutting pattern, obeys your commands whether you follow it or not, and tells you where all the wood went.

## Sawing a first log
Build and start the server, and connect with any line-based client, such as `nc 127.0.0.1 9000`.

    stet build
    tmp/main --listen 127.0.0.1:9000

Each connection gets a mill of its own, which lasts as long as it does. There's no sign-in, and nothing is saved.

Everything is measured in cells, which are 5 mm wide, 5 mm high and one 10 cm section long. A size such as `2x6x4` is a thickness, a width and a length. Scan a small tapered log, load it, order two boards and ask for a plan. What you type is shown after `>`.

    > TAPER 12 10 4
    OK sections=4 cells=390
    > LOAD
    OK height=12 width=12 turned=0 clamp=open blade=180
    > ORDER 2 2 6 4
    OK order=1
    > PLAN
    ROW  11  ....++++....
    ROW  10  ..++####++..
    ROW   9  .+11111111+.
    ROW   8  .+11111111+.
    ROW   7  +##########+
    ROW   6  +1111111111+
    ROW   5  +1111111111+
    ROW   4  +##########+
    ROW   3  ++########+.
    ROW   2  .+########+.
    ROW   1  ..++####++..
    ROW   0  ...+++++....
    STEP CLAMP 2
    STEP BLADE 10
    STEP SAW
    STEP BLADE 7
    STEP SAW
    BOARD size=2x8x4 cells=64 order=1
    STEP BLADE 4
    STEP SAW
    BOARD size=2x10x4 cells=80 order=1
    OK fills=2 missing=0

The picture shows the log from its first end, with the boards for order 1 drawn as `1`. Send each `STEP` to get the `BOARD` under it.

    > CLAMP 2
    OK height=12 width=12 turned=0 clamp=2 blade=180
    > BLADE 10
    OK height=12 width=12 turned=0 clamp=2 blade=10
    > SAW
    FEED 400 400 400 400
    OK sawdust=22 offcuts=4 ms=1000
    > BLADE 7
    OK height=10 width=12 turned=0 clamp=2 blade=7
    > SAW
    FEED 400 400 400 400
    BOARD size=2x8x4 cells=64 order=1
    OK sawdust=44 offcuts=6 ms=1000
    > BLADE 4
    OK height=7 width=12 turned=0 clamp=2 blade=4
    > SAW
    FEED 400 400 400 400
    BOARD size=2x10x4 cells=80 order=1
    OK sawdust=44 offcuts=8 ms=1000
    > ORDERS
    ORDER 1 size=2x6x4 filled=2/2
    OK
    > TALLY
    OK log=390 boards=144 sawdust=110 offcuts=18 remaining=118

## Commands
A command is one line, in upper or lower case. Its reply ends with a line that begins with `OK`, or with `ERR`, a reason and some advice. A last line needs no line ending if you then close your sending side.

| Command | What it does |
|-|-|
| `OVAL width height [right up]` | Scans one section, with its center that far from the frame's. The frame is 180 cells square. A mix of odd and even sizes lies half a cell out of line, which can cost a board. |
| `DRAW .##./####/.##. [right up]` | Scans one section of any shape, with its rows from the top down. |
| `TAPER first last sections` | Scans round sections, going from one diameter to the other. A log has up to 64 sections. |
| `RESCAN` | Empties the scanner. |
| `LOAD` | Moves the scanned log to the carriage, which has to be empty. |
| `ORDER count thickness width length` | Asks for up to 10,000 boards of a size. The book holds 50 orders. |
| `ORDERS`, `CANCEL order` | Lists the orders, or removes one. |
| `PLAN`, `PLAN TRIM` | Proposes a pattern for the wood that remains. With `TRIM`, its steps may trim. |
| `CLAMP height`, `UNCLAMP` | Closes the clamps with their tips 2 or more cells above the bed, or opens them. |
| `TURN 90`, `180` or `270` | Turns the unclamped wood clockwise. |
| `BLADE height` | Sets the thickness that a pass will leave on the bed. |
| `SAW` | Makes a pass, if the wood is clamped and the blade is above the tips. One layer becomes sawdust, and the piece above it comes off. `FEED` is the speed in each section, in mm/s, and `ms` is the simulated time. |
| `UNLOAD` | Lifts off the unclamped wood as a last piece. |
| `SAW TRIM [order ...]`, `UNLOAD TRIM [order ...]` | Also cuts up the piece for those orders, in that sequence. With no numbers, it's for every open order, with the most cells per board first, and then the oldest. |
| `UNDO` | Takes back the latest `SAW` or `UNLOAD` that removed wood, even if only as sawdust, and replies as `STATUS` would. It works once for a cut, and not after the next `LOAD`. |
| `STATUS`, `TALLY` | Says how the wood lies, or where the log's cells have gone. |
| `SHOW [section]` | Draws the wood from its first end: `#` is wood throughout, `+` is wood in some sections, and `\|` is a clamp. In a plan, a board is drawn in the last digit of its order's number, and of boards that lie end to end, the nearest is seen. |
| `HELP`, `QUIT` | Lists the commands, or closes the connection. |

Without `TRIM`, a piece gives one board at most. That keeps the piece's whole thickness and length, and is as wide as its widest strip that's wood throughout. The rest is offcuts.

With `TRIM`, each named order in turn takes boards of its own length until it's filled or no more fit, up to 200 from a piece. What's left gives one more board in the usual way. A trimmed board's line also has its first `section`, counted from 1, and its left `column`, counted from 0 as `SHOW` drew the wood just before. NOTES.md has the finer rules.

## The limits of a plan
A plan aims for the most *ordered cells*, which are the order's thickness times width times length, added up over each board that goes to an order. Then it prefers the most solid wood left, and then the fewest steps. It ends with its last cut that gives an order a board, and has no steps if there's none.

- With up to five orders still open, canceling some never gives a plan with more ordered cells.
- With more, a plan does as well as it would for any choice among the five oldest, or for any one order alone. Some other choice could still get more.
- An order that's longer than the log makes no difference to the ordered cells, and isn't one of the five. It stays in the book, and `missing` counts it.
- These rules hold for `PLAN TRIM` too, and it never does worse than `PLAN`. It gives `PLAN`'s pattern, or one that saws straight through from one side and trims every piece.
- Beyond that, a plan may miss the best pattern. Asking again after following a plan can find another board.

On a four-core machine, logs of 30 to 65 cm with up to six stock sizes were planned within half a second. The largest logs with 50 orders took up to about five seconds for `PLAN`, and six for `PLAN TRIM`. If the planner is stopped, as when the server is short of memory, the reply is `ERR interrupted`, and you keep the log and the orders.

Consoles share the server's time, so one console's flood of slow trims can delay the others by several seconds.

## What's proved
`stet prove` proves these for every log and every series of commands, from a command that has been read to the figures for its reply.
- A pass is made only if the wood is clamped and the blade clears the clamps and the bed. Every safe step is obeyed, unless it names an unknown order.
- A pass turns just the layer at the blade into sawdust, and takes off all that's above it. The wood always lies on the bed, and a `TAPER` is straight.
- Boards, sawdust, offcuts and remaining wood always add up to the log, and each cut reports what the tally gains.
- Every board is solid wood from end to end, and no two share a cell. An untrimmed board is as wide as it can be.
- A board fills at most one order, and only one whose size it meets. An untrimmed board goes to the largest open order that it may, and no order gets more than it asked for.
- Unless a piece has given its 200 trimmed boards, it has no room left for one that a named order still needs.
- The feed is the one in NOTES.md. Wider wood is never fed faster, and the feed never stops.
- A question or a refused command changes nothing, and `CANCEL` removes only its own order.
- `UNDO` leaves the carriage as it was just before the latest cut, and the orders lose that cut's boards. It never removes an order or brings one back.
- The planner's searches never pick a step that the carriage would refuse, and a plan's last step gives an order a board.
- The rules above on canceling, long orders and `PLAN TRIM` doing no worse hold by the planner's own count of ordered cells.

One rule is checked on every call. Each plan is followed on a copy of the mill before it's sent, and its boards and totals come from that rehearsal. If a step were refused there, the reply would be `ERR interrupted`.

## What's only tested
`stet test --scripts` runs the tests, which include the example above.
- Reading commands, turning shapes into cells, wording replies, drawing pictures and handling connections are only tested.
- So are the direction of a turn, a pass's `ms`, which order a trim serves first, where each trimmed board lies and its exact size, and how a trim's waste divides into sawdust and offcuts. Random sessions compare these with a model that moves every cell.
- It's only tested that the planner finds boards and counts them rightly, and that a console which sends a plan's steps gets what was promised.
- Time and memory are only tested, by running the largest logs through the built server. If any command but a plan ran out of either, its connection would end, and the log and the orders would be lost.
