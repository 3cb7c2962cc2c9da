# Village Sawmill Carriage

A simulated band sawmill for training sawyers. A console connects over TCP and gets a mill of its own. It scans a log, lists the boards it needs, asks for a cutting pattern, and then clamps, turns and saws, following the pattern or not.

    stet build
    tmp/main --listen 127.0.0.1:9000

Any line-based client will do, such as `nc 127.0.0.1 9000`. There's no sign-in, and nothing is saved.

## A first log
Everything is measured in cells, which are 5 mm wide, 5 mm high and one 10 cm section long. What you type is shown after `>`.

    > TAPER 12 10 4
    OK sections=4 cells=390
    > LOAD
    OK height=12 width=12 turned=0 clamp=open blade=180
    > ORDER 2 2 6 4
    OK order=1
    > PLAN
    ROW  11  ....++++....
    ROW  10  ..++####++..
    ROW   9  .+11111111+.
    ROW   8  .+11111111+.
    ROW   7  +##########+
    ROW   6  +1111111111+
    ROW   5  +1111111111+
    ROW   4  +##########+
    ROW   3  ++########+.
    ROW   2  .+########+.
    ROW   1  ..++####++..
    ROW   0  ...+++++....
    STEP CLAMP 2
    STEP BLADE 10
    STEP SAW
    STEP BLADE 7
    STEP SAW
    BOARD size=2x8x4 cells=64 order=1
    STEP BLADE 4
    STEP SAW
    BOARD size=2x10x4 cells=80 order=1
    OK fills=2 missing=0
    > CLAMP 4
    OK height=12 width=12 turned=0 clamp=4 blade=180
    > BLADE 3
    OK height=12 width=12 turned=0 clamp=4 blade=3
    > SAW
    ERR hits_clamp the blade would hit a clamp
    > CLAMP 2
    OK height=12 width=12 turned=0 clamp=2 blade=3
    > BLADE 10
    OK height=12 width=12 turned=0 clamp=2 blade=10
    > SAW
    FEED 400 400 400 400
    OK sawdust=22 offcuts=4 ms=1000
    > BLADE 7
    OK height=10 width=12 turned=0 clamp=2 blade=7
    > SAW
    FEED 400 400 400 400
    BOARD size=2x8x4 cells=64 order=1
    OK sawdust=44 offcuts=6 ms=1000
    > TALLY
    OK log=390 boards=64 sawdust=66 offcuts=10 remaining=250

## Commands
A command is one line, in upper or lower case. Its reply is any lines of detail, and then one line that begins with `OK`, or with `ERR`, a reason and some advice. src/refusal.stet lists the reasons. A last line needs no line ending if the console then closes its sending side.

| Command | What it does |
|-|-|
| `OVAL width height [right up]` | Scans one section, with its center that far from the frame's. The frame is 180 cells square. |
| `DRAW .##./####/.##. [right up]` | Scans one section of any shape, with its rows from the top down. |
| `TAPER first last sections` | Scans round sections, going from one diameter to the other. A log has up to 64 sections. |
| `RESCAN` | Empties the scanner. |
| `LOAD` | Moves the scanned log to the carriage, which has to be empty. |
| `ORDER count thickness width length` | Asks for up to 10,000 boards of a size. The book holds 50 orders. |
| `ORDERS`, `CANCEL order` | Lists the orders, or removes one. |
| `PLAN` | Proposes a pattern for the wood that remains, and changes nothing. Each `STEP` is a command to send, and each `BOARD` is what the step before it will give. |
| `PLAN TRIM` | Proposes a pattern whose steps may trim. |
| `CLAMP height`, `UNCLAMP` | Closes the clamps with their tips 2 or more cells above the bed, or opens them. |
| `TURN 90`, `180` or `270` | Turns the unclamped wood clockwise. |
| `BLADE height` | Sets the thickness that a pass will leave on the bed. |
| `SAW` | Makes a pass, if the wood is clamped and the blade is above the tips. One layer becomes sawdust, and what's above it comes off. `FEED` is the speed in each section, in mm/s, and `ms` is the simulated time. |
| `UNLOAD` | Lifts off the unclamped wood, which is measured like any other piece. |
| `SAW TRIM [order ...]`, `UNLOAD TRIM [order ...]` | Does the same as `SAW` or `UNLOAD`, and cuts up the piece for those orders, in that sequence. With no numbers, it's for every open order, with the most cells per board first, and then the oldest. |
| `UNDO` | Takes back the latest cut, and replies as `STATUS` would. |
| `STATUS`, `TALLY` | Says how the wood lies, or where the log's cells have gone. |
| `SHOW [section]` | Draws the wood from its first end: `#` is wood throughout, `+` is wood in some sections, and `\|` is a clamp. In a plan, a board is drawn in the last digit of its order's number, and of boards that lie end to end, the nearest is seen. |
| `HELP`, `QUIT` | Lists the commands, or closes the connection. |

Without `TRIM`, a piece gives one board at most. That keeps the piece's whole thickness and length, and is as wide as its widest strip that's wood throughout. The rest of the piece is offcuts. Sizes are written as thickness, width and length, as in `5x20x30`.

Sections from `OVAL` and `DRAW` are taken as scanned. A mix of odd and even sizes lies half a cell out of line, which can cost a board.

## Trimming
`TRIM` rips and crosscuts a piece into several boards. This takes the same slice as the first log's, and gets four boards from it:

    > TAPER 12 10 4
    > LOAD
    > ORDER 10 2 3 2
    > CLAMP 2
    > BLADE 10
    > SAW
    > BLADE 7
    > SAW TRIM
    FEED 400 400 400 400
    BOARD size=2x3x2 cells=12 order=1 section=1 column=2
    BOARD size=2x3x2 cells=12 order=1 section=3 column=2
    BOARD size=2x3x2 cells=12 order=1 section=1 column=6
    BOARD size=2x3x2 cells=12 order=1 section=3 column=6
    OK sawdust=64 offcuts=2 ms=1000

Only the last reply is shown. `section` is a board's first section, counted from 1, and `column` is its left column, counted from 0 as `SHOW` drew the wood just before.
- Each named order in turn takes boards until it's filled or no more fit, up to 200 from a piece. A filled or repeated order is skipped, and a number that isn't in the book is refused.
- A trimmed board has the piece's whole thickness, the order's length, and the least width that meets the order, flat or on edge. It comes from the leftmost place where it fits, and then the nearest to the first end.
- It has a kerf one cell wide along both edges, which it may share with another board. `sawdust` includes the wood in those kerfs, but `FEED` and `ms` are for the band's pass alone. Crosscuts cost nothing.
- What's left gives one more board in the usual way, clear of the boards and kerfs. That goes to an order that wasn't named, or is spare.

## Taking back a cut
A cut is a `SAW` or `UNLOAD` that removed wood, with or without `TRIM`, even if it made only sawdust. A pass through the air is obeyed, but isn't a cut. `UNDO` takes back the latest one. After the first log above:

    > UNDO
    OK height=10 width=12 turned=0 clamp=2 blade=7
    > TALLY
    OK log=390 boards=0 sawdust=22 offcuts=4 remaining=364
    > ORDERS
    ORDER 1 size=2x6x4 filled=0/2
    OK
    > UNDO
    ERR nothing_to_undo there is no cut to take back

- The wood, the turn, the clamps and the blade are as they were just before the cut, whatever has been done with them since.
- The cut's boards are part of the log again, so they no longer count toward any order.
- Orders that were placed or canceled since the cut stay so, and the scanner keeps what it has.
- Only the latest cut can be taken back, only once, and not after the next log is loaded. Refused commands, questions and passes through the air make no difference.

## How good a plan is
A plan's *ordered cells* are the thickness times width times length of the order, added up over each board that the plan gives to an order. An order is *open* while it's missing a board. On a fresh log or a partly sawn one:
- An order that's longer than the log makes no difference to a plan's ordered cells, and is left out of the next two rules. It stays in the book, and `missing` still counts it.
- With five open orders or fewer, a plan has at least as many ordered cells as `PLAN` would give, on the same wood, if any of those orders were canceled first, whether one or several.
- With more open orders, it has at least as many as `PLAN` would give for the five oldest, for any choice among those five, or for any one order alone. That's the limit: some other choice of the orders could still get more.

These rules hold for `PLAN TRIM` too, compared with `PLAN TRIM` for the fewer orders, and it never has fewer ordered cells than `PLAN`. It gives `PLAN`'s pattern, or else one that saws straight through from one side and trims every piece.

A plan ends with the last cut that gives an order a board, and has no steps if there's no such cut.

Filled orders don't count toward the five. Among patterns with equal ordered cells, the planner prefers the most solid wood left on the carriage, and then the fewest steps. Beyond these rules, a plan may miss the best pattern.

## What's proved
These hold for every log and every series of commands, with two gaps. Reading a command, turning a shape into cells and writing out the reply are only tested. And it isn't proved that a command finishes within its connection's memory and time. If a plan doesn't, it's refused as `interrupted`. If any other command doesn't, the connection ends, and the log and the orders are lost.
- A `TAPER` is straight: wherever one of its sections has wood, so do all those toward its thicker end.
- A pass is made exactly when there's clamped wood and the blade is above the clamps' tips. It takes nothing from the bottom layer, or from the layers that the clamps hold. `TURN` and `UNLOAD` are obeyed exactly when there's unclamped wood, `CLAMP` when there's any wood, and `UNCLAMP` and `BLADE` always. The one exception is that a `SAW TRIM` or `UNLOAD TRIM` which names an unknown order is refused.
- The wood lies on the bed however it's turned, and a pass doesn't raise or lower what's left.
- A command that the mill refuses changes nothing. Only a pass or an unloading takes wood from a log or fills an order. When `PLAN` or another question is answered, it changes nothing. A connection is never given a second mill.
- The band turns just the layer at the blade's height into sawdust. All the wood above it comes off, and all the wood under it stays.
- Boards, sawdust, offcuts and remaining wood always add up to the cells of the sections that were loaded, however the pieces are trimmed. What a pass or an unloading reports is what the tally gains.
- All of a board's size is wood in each of its sections, and no two boards from a log share a cell, leaving out any that were taken back. If a piece has a strip that's wood through its whole thickness and length, clear of any trimmed boards and their kerfs, it gives a board as wide as the widest such strip.
- A step fills orders only with the boards that it has just given. Each fills at most one order, and meets its size. No order gets more boards than it asked for.
- A piece gives at most 200 trimmed boards, each for a named order. Unless it has given all 200, there's no room left among them and their kerfs for a board of the piece's thickness that a named order still needs.
- An untrimmed board never goes to a named order. If it meets any other open order, it fills one: the one with the most cells per board, and then the oldest. `CANCEL` removes just its own order, and no number is used twice.
- `FEED` has the speed that NOTES.md gives for the wood that the band turned to sawdust in each section, and those amounts add up to the pass's sawdust, apart from any trimming's. A section with more wood in the cut is never fed faster than one with less, and no speed is zero.
- `UNDO` is obeyed exactly when there's been a cut since the connection began, and no `LOAD` or `UNDO` has been obeyed after it. A cut is a step after which less wood remains, so `UNDO` always puts some back. It leaves the carriage just as it was before that cut, with its wood, tally, turn, clamps and blade, and its reply is the one that `STATUS` would give.
- `UNDO` removes no order, brings none back, and changes neither the next order's number nor the scanner. Each order then has just the boards that it had before the cut, or none if it's newer.
- The planner never picks a step that the carriage would refuse. That the finished plan can be followed is checked on every call, as below.
- If a plan has any steps, its last one gives an order a board.
- Canceling orders that are longer than the log makes a plan neither better nor worse. Of the other open orders, canceling some never gives a better plan, if those that are left were all among the five oldest, or just one is left. That holds for `PLAN` and for `PLAN TRIM`, and `PLAN` is never better than `PLAN TRIM`. Better means more ordered cells, then more solid wood left, and then fewer steps. The proof takes the planner's own count of those. That it counts them rightly, and finds any boards at all, is only tested.

## What's checked on every call
Each plan is rehearsed on a fresh copy of the mill before it's sent, and its `BOARD` lines and totals come from that rehearsal. If a step were refused there, the reply would be `ERR interrupted`, and no plan.

## What's only tested
- The wording of replies, a pass's `ms`, and that turns go clockwise. src/sessions.tests draws sessions of several logs, with cancellations, refused steps and cuts that are taken back. It compares each pass and unloading with a model that moves every cell, and after each command it sets `TALLY` and `ORDERS` beside what the console has been told.
- The sequence of the orders in a trim, the place and exact size of each trimmed board, the gap between boards, and how the waste divides into sawdust and offcuts. The same model trims each piece cell by cell.
- That the text of `SHOW`, `STATUS` and `TALLY` after an `UNDO` is what it was before the cut. Those sessions compare them, and test/run.stet takes back every cut of the largest log.
- That a console which follows a plan gets the boards it was promised, from the places in the picture. Those sessions follow plans for logs that have been turned and sawn, and every step's line is read back.
- That the planner finds boards, and counts a pattern's worth rightly. src/planner.tests compares plans for drawn logs before and after canceling, and with orders that are too long placed anywhere in the book, and counts their ordered cells for itself. For one size and a small log, it compares `PLAN TRIM` with every way to saw from the top down.
- That a plan takes no more memory as a log is sawn. src/console.tests plans within a small limit after drawn numbers of boards, and test/run.stet plans after 34,400 from one log. Another test leaves the planner too little memory, and finds the log and the orders unharmed.
- The planner's speed. An everyday log takes under half a second, or about a second for five thin sizes from a large log. More than five orders add the time that the five oldest would take alone, and the largest log with a full order book takes a few seconds. `PLAN TRIM` runs `PLAN`'s search too, and adds up to about half a second for an everyday log, or four for the largest.
- Reading commands, which cells a shape has, drawing `SHOW`, and handling connections, including that each has its own mill, that a last line is read with or without its ending, and that a question sent over one leaves the log, the orders and the scanner as they were. test/run.stet runs the largest log through the built server, beside twenty other consoles.

## The code
- **talk**, **protocol**, **console** and **view** read commands and word the replies. For `UNDO`, **console** keeps a copy of the mill from before the latest cut.
- **section** and **scan** hold the log, which never changes. The wood that remains is an **area** of it.
- **carriage**, **edger**, **trimmer**, **feed** and **orders** have the rules, and **mill** joins the carriage to the orders. A **sheet** is a piece that's being trimmed.
- **planner** searches for a pattern for each **shortlist** of the *live* orders, which are open and no longer than the log, using the tables in **survey**, and picks the one whose **rehearsal** does best for the whole book, as far as its last useful cut. **slicer** finds the patterns that trim, using the quick counts in **grain**.
