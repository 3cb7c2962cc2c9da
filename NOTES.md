# Notes

## Open questions about the spec
None.

## Rules that must always hold
1. The blade never touches a clamp or the bed, and never saws a loose log. A refused command changes nothing.
2. Boards, sawdust, offcuts and remaining wood always add up to the log that was loaded, in whole cells, however its pieces are trimmed.
3. A board is never reported bigger than it is: all of its usable size is wood, from one end of the board to the other.
4. A board fills an order only if it meets the size. It fills at most one, and no order gets more boards than it asked for.
5. No wood is handed out or counted twice. So the boards from a cut that's taken back no longer count, in the tally or toward any order.
6. Wider wood is never fed faster than narrower wood, and the feed never stops.
7. If I follow a plan, none of its steps is refused, and I get the boards that it promised. `PLAN TRIM` gives at least as many ordered cells as `PLAN`.
8. With up to five orders open, canceling some of them never gives me a plan with more ordered cells. With more open, no one of them alone does. A plan never has fewer ordered cells than my five oldest open orders would get alone. Orders that are filled or longer than the log don't count toward the five, and make no difference to a plan's ordered cells. That holds for `PLAN`, and for `PLAN TRIM`.
9. Asking a question changes nothing. Asking for a plan never costs me the log or the orders, however much of the log I've sawn.
10. Unless a piece has given its 200 trimmed boards, trimming never leaves room in it for a board that a named order still needs.
11. After `UNDO`, `SHOW`, `STATUS` and `TALLY` answer just as they did before the latest cut that removed wood.
12. `UNDO` never removes an order that I placed, or brings back one that I canceled.

## Other rules
- Each console has its own mill. It lasts as long as the connection, and nothing is saved.
- `UNDO` takes back the latest `SAW` or `UNLOAD` that removed wood, even if only as sawdust, past any passes through the air. It does so only once, and not after a `LOAD`. It leaves the scanner as it is.
- A piece goes back on the carriage only by `UNDO`. Without `TRIM` it gives at most one board, with the piece's whole thickness and length. So a piece that's wide enough only at the butt then fills no order, even a short one, and half of a tapered log is all offcuts.
- With `TRIM`, each named order in turn takes boards until it's filled or no more fit, up to 200 from a piece. Each has the piece's whole thickness, the order's length and the least width that meets it, and comes from the leftmost place, then the nearest to the first end. The wood in a one-cell kerf along both its edges is sawdust.
- A piece is as thick as its thickest place, so a slab from a tapered log can only be trimmed where it's that thick.
- The board from what's left after trimming has no kerf of its own, and never goes to a named order, even one that the limit of 200 left open.
- A blade that's level with the clamps' tips hits them, even if it's above the wood. At height 0 it hits the bed, and that's the reason given.
- A pass that's above both the wood and the clamps is made, and cuts nothing.
- The clamps hold at any height from 2 up, so the least that a pass can leave on the bed is 3 cells.
- A section of odd width or height sits half a cell left of or below the center that was asked for. To keep a `TAPER` straight despite that, each of its sections also has all the wood of the thinner ones. Sections from `OVAL` and `DRAW` are taken as scanned.
- The log lies level, with its lowest cell on the bed, and wood that's drawn in separate parts moves as one.
- The feed is 400 mm/s through up to 30 cells of wood, and otherwise 12,000 divided by the cells, rounded down. A hollow doesn't count. Replies don't wait for the simulated time.
- A board may meet an order flat or on edge, and may be larger or longer than the order asks. It's only cut down to size by `TRIM`.
- A board that isn't trimmed goes to the open order with the most cells that it meets, length included, since that wastes the least of it. A tie goes to the oldest. A board that meets none is spare, and isn't counted toward later orders.
- Orders carry over from log to log, and filled ones stay in the book until they're canceled. One that a cut filled is open again if that cut is taken back. An order's number isn't used again.
- The tally is for the last log that was loaded. Loading opens the clamps and raises the blade to 180.
- A plan aims to fill the most ordered cells, then to leave the most solid wood on the carriage, and then to take the fewest steps. It need be no nearer to the best than rule 8 says. It ends with the last cut that gives an order a board, and has no steps if there's none.
- An everyday log is planned within about half a second, or two seconds by `PLAN TRIM`, and the largest log with a full book within about ten. More than five orders may add the time that the five oldest would take alone.
- If the planner is stopped, as when the whole server is short of memory, the plan is refused as `interrupted`, and the connection stays open.
- A connection is closed if its first line isn't a command or is over 32 KiB, after two hours of silence, or if replies back up unread for a minute. Later mistakes only get an `ERR`, and blank lines get no reply.
