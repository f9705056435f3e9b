# Notes

## Open questions about the spec
- **Is a gap of exactly the clearance allowed?** We say no. The spec calls the span "open", and refuses a move "against" another lens, which a clearance of 0 would otherwise allow.
- **Does the moving carriage's own width count?** The rule for refusals mentions only the neighbours' edges. We count it, since carriages would otherwise come closer than the clearance.
- **Do the travel limits bound a lens's centre or its carriage's edges?** The spec tests the target, so they bound the centre, and the limits themselves can be reached. An instructor has to allow for half a carriage at each end.
- **Where is the object?** At infinity: parallel light enters from the low end of the rail. Only then does an afocal train put its image at infinity, as the spec says it does.
- **Does nearly afocal count as afocal?** No. The spec gives no tolerance, so a train that's one micrometre off has a finite image plane, which may be kilometres away.
- **How do instructors set things, and where do lenses park?** Both are in a file that's read at startup, so no client can change them.
- **How are the motors driven?** The spec names no motor interface, so the bench is a model in memory, on which a move takes no time.
- **Is a target too large for 64 bits still a move?** We say no: 2^63 µm is 9 billion km, so it gets `error bad-command`, which closes the connection. It could instead be refused and logged like any other target, naming the lens in the way.
- **When many machines have filled the server, who loses out?** A quiet student does, as described below. Otherwise students could keep their places, and newcomers be turned away for up to four hours.
- **Does every refused move have to be logged?** We log each one, so a script that repeats a refused move can write some 30 MB a second. A limit for each client would protect the disk, but leave refusals out.

## Rules that must always hold
1. Lenses never pass each other, and neighbouring carriages never come closer than the clearance.
2. No lens ever leaves the travel limits.
3. My move is refused exactly when it would break one of those rules. Then nothing moves, and I'm told which lens is in the way, if one is.
4. An accepted move puts my lens where I asked, and moves no other.
5. The image plane in a reply is the one for the positions in that reply. If the train is afocal it's "infinity", and never a number.
6. However many of us act at once, every reply is one that we'd have got by taking turns.

## Other rules
- A target that's both past a neighbour and outside the travel limits is reported as blocked by that neighbour, which the carriage would meet first.
- A connection that begins with an HTTP request is closed with no reply, so that a web page can't move a lens.
- Once three quarters of the places are taken, an address that already has 8 connections gets `error server-full` for any more, so one machine can't crowd out the rest.
- When the server is full, a newcomer takes the place of a student who has sent no whole line for 5 seconds, even one who is still typing, if there is one. That student gets `error server-full` if they were partway through a line, and otherwise nothing.
