# Notes

## Open questions about the spec
- Is half a second's wait for a paused terminal acceptable? Rule 13 holds for a pipe or a socket. But if the log is a terminal that stops taking output, as after Ctrl-S, every student waits about that long before lines start to be dropped. The ticket asked for today's behaviour, so that stays, and README.md gives the limit.

## Rules that must always hold
A carriage holds a lens, the object or the screen.

1. Carriages never pass each other, and never come within the clearance.
2. No carriage ever leaves the travel limits.
3. My move is refused exactly when it would break one of those rules. Then nothing moves, and I'm told which carriage is in the way, if one is.
4. An accepted move puts my carriage where I asked, and moves no other.
5. The image plane in a reply is the one for the positions in that reply. If the train is afocal it's "infinity", and never a number.
6. A reply's `object-image` is the one for the positions in that reply. It's "infinity" exactly when the object's light leaves the last lens parallel.
7. When my `focus` is accepted, that reply has the screen at a real `object-image`, and nothing else has moved. A refused one moves nothing.
8. However many of us act at once, every reply is one that we'd have got by taking turns.
9. When I park one carriage, no other carriage moves. Mine goes to its parking place, unless that would break rule 1. Then it stays where it is, and I'm told which carriage is in the way.
10. `park` with no name parks the whole bench, wherever the carriages are.
11. If I stop sending partway through a line and close my sending side, I'm told, and that line moves nothing.
12. Nothing in an HTTP request ever moves a carriage.
13. A log that nobody reads holds up no student, apart from that one wait for a terminal.

## Other rules
The owner has settled these:
- A gap of exactly the clearance is refused.
- The moving carriage's own width counts towards the gap, as its neighbour's does.
- The travel limits bound a carriage's centre, and can be reached. An instructor has to allow for half a carriage at each end.
- A reply's `image` is for parallel light that enters from the rail's low end, whether or not the bench has an object. The object's own image is `object-image`.
- Nearly afocal isn't afocal, and nearly parallel isn't parallel. One micrometre off gives a finite image, which may be kilometres away.
- Instructors set everything, parking places included, in a file that's read at startup, so no client can change it.
- The bench is a model in memory, on which a move takes no time.
- A `move` whose target doesn't fit in 64 bits gets `error bad-command`, which closes the connection. A `focus` on an image that far off is refused like any other.
- A `park NAME` with a neighbour in the way is refused as that move would be, and moves nothing. It's logged as `park refused`, with the same fields as a refused move.
- A connection that begins with an HTTP request is closed, and nothing in it is carried out. It gets no reply, unless its first line is too long or unfinished, when it may get that error.
- Who keeps a place on a full server, and who gets one, goes by the five steps in README.md's "When the server is full".
- Each refused `move`, `park NAME` or `focus` is logged unless the log can't take it, and a log that's read late says how many lines it lost. Nothing else limits them, so a script that repeats one can write some 30 MB a second.

And also:
- A target that's both past a neighbour and outside the travel limits is reported as blocked by that neighbour, which the carriage would meet first.
- Whether an image is real goes by its exact position, so one that's just short of the last lens is virtual even if it rounds to that lens's position.
- A refused `focus` is logged with its cause, and with its target if it has one that fits in 64 bits. `error no-screen` isn't a refusal, and isn't logged.
- An unfinished line isn't logged. One of 257 bytes isn't yet too long, since its last byte could begin a CR LF, so it gets `error unfinished-line`, or nothing if it's blank. From 258 bytes it gets just `error line-too-long`.
- A lens may be named `object` if the bench has no object, and `screen` if it has no screen. It's then an ordinary lens, which `focus` never moves.
- A bench file may leave out `object` or `screen`, but is refused if either is `null`.
