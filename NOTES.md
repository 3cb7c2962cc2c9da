# Notes

## Open questions about the spec
None.

## Rules that must always hold
1. The blade never touches a clamp or the bed, and never saws a loose log.
2. Boards, sawdust, offcuts and remaining wood always add up to the log that was loaded, in whole cells. No wood is handed out or counted twice.
3. A board is never reported bigger than it is: all of its usable size is wood, from one end of the board to the other.
4. A board fills an order only if it meets the size. It fills at most one, and no order gets more boards than it asked for.
5. Wider wood is never fed faster than narrower wood, and the feed never stops.
6. A question or a refused command changes nothing. Asking for a plan never costs me the log or the orders, however much of the log I've sawn.
7. If I follow a plan, none of its steps is refused, and I get the boards that it promised.
8. A plan has at least the ordered cells that it would for any choice of my five oldest open orders, or for any one order alone. Orders that are filled or longer than the log don't count toward the five, and make no difference to its ordered cells. That holds for `PLAN` and for `PLAN TRIM`, which gives at least as many as `PLAN`.
9. Unless a piece has given its 200 trimmed boards, trimming never leaves room in it for a board that a named order still needs.
10. After `UNDO`, `SHOW`, `STATUS` and `TALLY` answer just as they did before the latest cut that removed wood, and that cut's boards no longer count toward any order. It never removes an order that I placed, brings back one that I canceled, or touches the scanner.

## Other rules
- A section of odd width or height sits half a cell left of or below the center that was asked for. To keep a `TAPER` straight despite that, each of its sections also has all the wood of the thinner ones.
- The log lies level, with its lowest cell on the bed, and wood that's drawn in separate parts moves as one.
- The blade can be set with no log. Loading opens the clamps and raises the blade to 180. The tally is for the last log that was loaded.
- A blade that's level with the clamps' tips hits them, even if it's above the wood, so the least that a pass can leave on the bed is 3 cells. At height 0 it hits the bed, and that's the reason given. A pass above both the wood and the clamps is made, and cuts nothing.
- The feed is 400 mm/s through up to 30 cells of wood, and otherwise 12,000 divided by the cells, rounded down. A hollow doesn't count. Replies don't wait for the simulated time.
- A piece is as thick as its thickest place, and gives boards only where it's that thick. So half of a tapered log can be all offcuts, even with `TRIM`.
- A board may meet an order flat or on edge, and may be larger or longer than the order asks.
- A board that isn't trimmed goes to the open order with the most cells that it meets, length included, since that wastes the least of it. A tie goes to the oldest. A board that meets none is spare, and isn't counted toward later orders.
- A trimmed board has the piece's whole thickness and the least width that meets its order, and comes from the leftmost place where it fits, then the nearest to the first end. It has a kerf one cell wide along both edges, which it may share with another board. That wood is sawdust, but adds nothing to `FEED` or `ms`, and crosscuts cost nothing. A filled or repeated order is skipped, and a number that isn't in the book is refused. The board from what's left is clear of those kerfs, has none of its own, and never goes to a named order, even one that the limit of 200 left open.
- Orders carry over from log to log, and filled ones stay in the book until they're canceled. An order's number isn't used again.
- A connection is closed if its first line isn't a command or is over 32 KiB, after two hours of silence, or if replies back up unread for a minute. Later mistakes only get an `ERR`, and blank lines get no reply.
