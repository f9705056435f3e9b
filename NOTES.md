# Notes

## Open questions about the spec
None.

## Rules that must always hold
A carriage holds a lens, the object or the screen.

1. Carriages never pass each other, never come within the clearance, and never leave the travel limits.
2. When I send one carriage somewhere, by `move`, `park NAME` or `focus`, it goes there, unless that would break rule 1. Then it stays where it is, and I'm told which carriage is in the way, if one is, even if the place is off the rail as well. No other carriage moves.
3. `focus` only ever sends the screen to a real `object-image`. If there's none, nothing moves.
4. `park` with no name parks the whole bench, wherever the carriages are.
5. A reply's `image` and `object-image` are those for the positions in that reply. Each is `infinity` exactly when its light leaves the last lens parallel. One micrometre off gives a finite image, which may be kilometres away.
6. However many of us act at once, every reply is one that we'd have got by taking turns.
7. If I stop sending partway through a line and close my sending side, I'm told, and that line moves nothing.
8. Nothing in an HTTP request ever moves a carriage.
9. A log that nobody reads holds up no student, apart from one short wait for a paused terminal.

## Other rules
These are the ones that neither SPEC.md nor README.md gives.

- The moving carriage's own width counts towards the gap, as its neighbour's does.
- Tabs separate words as spaces do, a line may end in CR LF, and a position may have a plus sign or leading zeros.
- An unfinished line of 257 bytes isn't yet too long, since its last byte could begin a CR LF. So it gets `error unfinished-line`, or nothing if it's blank. From 258 bytes it gets just `error line-too-long`.
- A refusal is logged as `move refused`, `park refused` or `focus refused`. The first two give the carriage, as `lens=`, then the target and the cause. A `focus` gives its cause, after its target if it has one that fits in 64 bits.
- An `error` reply, such as `error no-screen` or `error unfinished-line`, isn't a refusal, and isn't logged. Nor is an accepted command, and no refusal's line says who sent it.
- A server that's told to stop says nothing to students, gives them under 4 seconds to take their replies, and exits with 0. One that can't listen, as when another has its address, exits with 1.
- A lens may be named `object` if the bench has no object, and `screen` if it has no screen. It's then an ordinary lens, which `focus` never moves.
- A bench file may leave out `object` or `screen`, but is refused if either is `null`.
- If several carriages in a bench file are at fault, the message is about the first along the rail, and a clash of names counts against the later of the two. For one carriage, its name comes first, then the travel limits, and then the clearance.
