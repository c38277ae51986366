# Notes

## Open questions about the spec
- **How are the points reached?** The spec names no vendor. I assumed one wireless controller with a
  small HTTP API, which README.md gives. A real controller needs an adapter in front of it.
- **Do overlapping channels interfere?** The spec says "the same channel", so only equal numbers
  clash. On 2.4 GHz, or with wide channels, use channels that don't overlap, for the spares too.
- **What if the old plan already has neighbors on one channel?** That's accepted, since it may be
  the reason for the new plan. A new plan with such a pair is refused.
- **Where does a move that's still unconfirmed go in the report?** It's none of completed, parked
  and unmoved, so it has a fourth heading.

## Rules that must always hold
1. No move puts a point on a channel that an interfering neighbor is on, or may be on.
2. A point whose move isn't confirmed counts as being on both channels, and as covering no room,
   even after a crash or on the next night.
3. No move takes away a room's last working point, unless staff have allowed that for the room.
4. Guests' devices are nudged elsewhere before their point is retuned, if there's anywhere to go.
5. A point is parked only to break a circular wait, and only if there's a way on to its new channel.
6. No retune is sent once the window has closed.
7. The report lists every point once, and calls it completed only if it's confirmed on its new
   channel.
