# Shared motor bench server

A TCP server that lets several students move the lenses on one optical rail at once. It refuses a move that would make carriages collide, and replies with every lens's position and the image plane of the whole train.

## Running it

    stet build
    tmp/main --listen 127.0.0.1:9000 --bench bench.json

There's no sign-in, so anyone who can reach the address can move lenses. The positions are kept in memory, and every lens starts parked. Refused moves are logged to standard error, with the blocking lens. Nothing limits how many, so cap the log's size if you keep it in a file.

## For students

Connect with any TCP client, and send one command on each line: `layout`, `move LENS POSITION` or `park`. A position is that of a lens's centre, in whole micrometres. With the sample bench.json:

    > layout
    ok | objective=100000 eyepiece=200000 | image 240000
    > move eyepiece 450000
    ok | objective=100000 eyepiece=450000 | image infinity
    > move objective 500000
    refused blocked-by eyepiece | objective=100000 eyepiece=450000 | image infinity
    > move objective -1
    refused outside-travel 0 2000000 | objective=100000 eyepiece=450000 | image infinity
    > move mirror 0
    error unknown-lens | objective=100000 eyepiece=450000 | image infinity
    > park
    ok | objective=100000 eyepiece=200000 | image 240000

The image plane is for parallel light that enters from the rail's low end, and is `infinity` if the train is afocal. Otherwise it's a position on the rail's scale, to the nearest micrometre, with a tie going to the even one. It may be virtual, off the rail, or even too large for 64 bits.

Blank lines are ignored. The server closes the connection after four silent hours (sooner if it's full), after a minute's silence partway through a line, once unread replies have backed up for a minute, and after these replies:

| Reply | Why |
|-|-|
| `error bad-command` | The line isn't a command, or its position isn't a whole number that fits in 64 bits |
| `error line-too-long` | The line has over 256 bytes |
| `error server-full` | There's no room for another connection, or for another from your address |

If a connection ends before its reply, the command may have been carried out, so ask for the `layout`.

## For instructors

Edit [bench.json](bench.json), and restart the server. If the file is wrong, it says why and exits with 2. Every length is in whole micrometres.

| Field | Meaning |
|-|-|
| `travel_min_um`, `travel_max_um` | The lowest and highest positions for a lens's centre |
| `clearance_um` | The gap between two carriages has to be more than this |
| `lenses` | 1 to 100 lenses, in order from the rail's low end, each with the fields below |
| `name` | Up to 32 ASCII letters, digits, hyphens or underscores |
| `focal_length_um` | Negative for a diverging lens, and never 0 |
| `width_um` | The width of the carriage, which has the lens at its centre |
| `park_um` | Where the lens starts and parks, within the limits and the clearance |

## What's proved, and what's tested

Proved, for every bench and every target that fits in 64 bits:
- Lenses keep their order, stay within the travel limits, and have more than the clearance between their carriages. A setup is accepted exactly when its parked layout is like that and its names differ.
- A move is refused exactly when it would hit another carriage or leave the limits. If it would hit one, the refusal picks out the neighbour that's in the way.
- A refused move changes nothing, and an accepted one puts the named lens at its target and moves no other. Parking puts each lens at its parking place.
- The image plane is the thin lens equation's, rounded to the nearest micrometre with a tie going to the even one, and is infinity exactly when the train is afocal.
- A line is read as the command that it spells, and is a bad command only if it spells none, or its position doesn't fit in 64 bits.
- The task that holds the bench takes requests in turn. Each starts from the bench that the previous answer showed, and its answer holds the bench from just after it.
- A reply is one line. It has its answer's outcome, with the name of the lens that the refusal picked out, then every lens's position, and then the image plane for those same positions.
- A connection passes each command on once, and sends the reply for the answer that comes back before it reads another line. No line gets two replies. It only hangs up once it has refused a bad command, or when a read, a send or the mailbox fails.
- Checking a setup's parked layout, parsing a command, carrying it out and wording its reply can't panic. That leaves out running out of memory, running out of stack in the big-number library, and a panic in whatever writes the log.

The proofs stop at Stet's libraries: the listener, which moves a connection's bytes and may end it at any point, and the mailbox, which takes a request to the bench's task and brings its answer back. They take the big-number library's own claims as given.

Checked at run time, as the server starts: the limits on the number of lenses, and on each name, focal length, width and clearance.

Only tested:
- That the whole server's replies fit a serial order, which also needs the mailbox, and main's starting just one bench. Four simulated students act at once, while some hang up early or the server shuts down, and their replies are checked against an independent model.
- Reading the bench file, refusing one that's wrong or past those limits, and naming the lens at fault.
- When a connection is closed, and what it's told: the four hours, the two one-minute limits, a line that's too long, a full server, and one machine that hoards connections (test/full.py).
- The log, shutting down, and the largest bench under a hundred clients and a flood (test/largest.py). Both scripts need Python 3, and test/full.py needs Linux.

## The code

In src/, setup.stet is the bench file, bench.stet has the rules for moving, and optics.stet traces the ray. owner.stet is the one task that holds the bench, talk.stet serves a connection, and protocol.stet has the text. proofs/ holds what the prover saved from its longer searches. [NOTES.md](NOTES.md) lists the rules, and the open questions about the spec.
