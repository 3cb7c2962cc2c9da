# Reviews

## 2027-01-08, at 191ca27
One bug was found.

### Bug: after a few thousand trimmed boards, `PLAN` drops the connection, and the log and orders are lost
**Input.** On a new connection to the built server:
1. Send `TAPER 130 118 48`, `LOAD`, `ORDER 4000 1 2 2` and `PLAN TRIM`.
2. Send each of that plan's `STEP`s. All are obeyed, and its 22 passes fill the order. `TALLY` says `OK log=581104 boards=68752 sawdust=92628 offcuts=5156 remaining=414568`.
3. Send `ORDER 20 4 20 24`, and then `PLAN`.

**The right answer** is a plan for the 71% of the log that remains, ending in `OK`, with the mill unchanged. README.md says that `PLAN` "proposes a pattern for the wood that remains, and changes nothing", and rule 9 of NOTES.md says that asking a question changes nothing. The input is within every limit, and NOTES.md's reasons for closing a connection don't include this one.

**What the program did.** It sent no reply and reset the connection, so the partly sawn log and the order book were gone. The server logged `task stopped: Memory`, and went on accepting other consoles.

Also seen:
- With 3,800 in place of 4,000, the same steps end in `OK fills=20 missing=0`. With 5,000 or 6,000, `PLAN` and `PLAN TRIM` both drop the connection.
- It takes no second order. With `ORDER 10000 1 2 2` on that log, follow `PLAN TRIM` and ask for `PLAN TRIM` again after each pass. The connection is dropped after the 21st, at `filled=3849/10000`.
- It happens on other logs and sizes, such as `TAPER 100 90 40` with `ORDER 6000 1 2 2` and then `ORDER 20 2 10 24`, or `TAPER 180 170 64` with `ORDER 5000 2 4 3` and then `ORDER 20 4 20 24`.
- If the passes for 5,000 are made without `TRIM`, and that order is canceled, the same remaining wood is planned in 0.01 s.

### For the owner to decide
README.md or NOTES.md allows each of these, so they aren't counted as bugs. They could still hurt a trainee.
- **A sixth order often spoils a plan.** It did in 38 of 100 drawn jobs of stock sizes, by up to 14%. On `TAPER 104 92 36`, the orders `4 5 30 24`, `50 8 40 12`, `10 8 40 24`, `2 5 30 24` and `4 15 40 18` get 102,240 ordered cells from `PLAN`. Adding `4 8 20 24` brings that down to 88,320, and the reply gives no hint of it.
- **A second `SAW` by mistake can't be got past.** It goes through the air and counts as the latest cut, so `UNDO` no longer reaches the cut that spoiled the log.
- **Half of a tapered log gives nothing, even with `TRIM`.** After `TAPER 70 46 48`, `LOAD`, `ORDER 100 4 20 18`, `CLAMP 2` and `BLADE 35`, `SAW TRIM` gives no board and `offcuts=61110`.
- **A larger section can cost the board.** `UNLOAD` gets a 20x6x2 board from two sections of `OVAL 20 20`, and none if the second is `OVAL 21 21`.
- **Nothing is saved,** so any break in the connection costs the log and all the orders.

### What was tried, and found right
- About 7,700 drawn sessions through the built server, beside a separate cell-by-cell model written from README.md and NOTES.md. They had holes, separate parts, offsets, turns, trims, cancellations and 15,000 cuts taken back. Every reply to a step, `SHOW`, `TALLY` and `ORDERS` matched.
- In those sessions, about 26,000 pairs of plans. `PLAN TRIM` never gave less than `PLAN`, canceling never gave more, and the plans that were followed gave what they promised.
- The largest logs, fresh, with 5 and 50 thin orders, which were planned within 6 s. The slowest of 150 everyday jobs took 0.7 s for `PLAN` and 0.8 s for `PLAN TRIM`.
- Eight of the largest plans at once, while another console's `STATUS` took 0.06 s at most. One connection with 300 of the largest logs in turn, which stayed under 12 MB.
- Numbers at and past their limits, the frame's corners, bad drawings, a trim that names an order 16,000 times, CRLF, bytes that aren't text, overlong lines, an HTTP caller, and a console that sends everything and closes its side before reading.

## 2027-01-08, at 822aafa
No new bug was found. The code hasn't changed since the review above, so its bug is still open. This review looked at plans for misshapen logs, at how a plan responds to one change, and at connections under load.

### For the owner to decide
README.md lets a plan miss the best pattern, so the first three aren't counted as bugs. It doesn't mention the last two.
- **A sixth order spoils a plan even if it's longer than the log.** It did in 46 of 119 everyday jobs, by up to 17%. On `TAPER 95 81 35`, the orders `6 20 20 12`, `4 4 20 12`, `20 5 10 24`, `10 5 20 24` and `10 15 15 18` get 43,800 ordered cells from `PLAN`. Adding `1 5 20 60` brings that down to 36,450. Orders carry over, so one that's waiting for a long log can cost boards from each short one.
- **A plan can stop while an ordered board is still on the carriage.** Follow `PLAN` on `TAPER 104 95 26` with the orders `10 5 10 12`, `10 4 20 18` and `6 20 20 24`. Just `UNCLAMP` and `UNLOAD` would then give order 2 another board, and a second `PLAN` says so. Asking again found more in 6 of 500 everyday jobs, by up to 3%, and after 47 of 3,218 plans for mostly misshapen logs, by up to 15%.
- **`PLAN TRIM` can go on after the orders are filled.** Load `DRAW #.###.#####/#.#########/..###.#####/#..########/#.##.####.#/#..###.####/#.###.#####/#.######.##/#.########./#.#####.###/#.#####.###`, and send `ORDER 5 3 2 1`. The plan fills the order, and then unloads the last 26 cells as a spare board and offcuts. That was seen once in 20,000 tiny logs, and never in one of a real size.
- **A last line with no line ending is dropped, with no `ERR`.** A console that sends `STATUS\nTALLY` and closes its side gets one reply. A file of commands could end that way.
- **A flood of slow trims holds up other consoles.** While one sent 2,500 pairs of `SAW TRIM` and `UNDO` without waiting, on the largest log with 50 orders that didn't fit, another's `STATUS` took up to 5 s. Every command was answered.

### What was tried, and found right
- Those 3,218 plans were for hollow, knotty, bowed, forked, split and tapered logs, with any side up and up to 12 orders. Each gave the boards that it promised, and its picture had every trimmed board in the right place.
- In about 750 jobs of one size, a smaller board never got fewer fills. Turning the log, swapping thickness and width, ordering just enough, or planning again after a pass lost nothing. In 500 jobs of several sizes, doubling an order or planning again after each cut made 9 plans worse, by 3% at most.
- In those 20,000 tiny logs, 14 plans found nothing though the wood held the board. A search of every series of steps could reach only one of those boards, in a log of separate parts.
- The largest square, round, conical and worm-eaten logs, with a full scanner and seven books of 5 to 50 thin orders. None dropped the connection. On a busy machine, the slowest `PLAN` took 6.5 s, and the slowest `PLAN TRIM` 12 s, a little over the "about ten" in NOTES.md.
- A plan of 17,288 trimmed boards was followed, with each cut taken back and made again.
- Each command as a first line, whole and a byte at a time, 5,000 `SHOW`s at once, lines after `QUIT`, and a pause of 150 s before the first line or within a later one.
- With 512 MB of memory, the server took 16 consoles and told the next `ERR busy`. All 16 then got `PLAN TRIM` for the largest log and a full book at once.
