# Notes

## Open questions about the spec
- **Is there one mill, or one for each console?** Each console has its own, so that trainees can't spoil each other's logs. It lasts as long as the connection, and nothing is saved.
- **May a board be cut shorter than its log?** No. "Along its entire length" is taken to mean every section of the log, so a piece that's wide enough only at the butt fills no order, even a short one.
- **May one piece be ripped into several boards?** No. A piece gives at most one board, and can't go back on the carriage.

## Rules that must always hold
1. The blade never touches a clamp or the bed, and never saws a loose log. A refused command changes nothing.
2. Boards, sawdust, offcuts and remaining wood always add up to the log that was loaded, in whole cells.
3. A board is never reported bigger than it is: all of its usable size is wood, from one end to the other.
4. A board fills an order only if it meets the size. It fills at most one, and no order gets more boards than it asked for.
5. No wood is handed out twice.
6. Wider wood is never fed faster than narrower wood, and the feed never stops.
7. If I follow a plan, none of its steps is refused, and I get the boards that it promised.
