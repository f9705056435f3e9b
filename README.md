# Shared motor bench server

A TCP server that lets several students move the lenses on one optical rail at once. It refuses a move that would make carriages collide, and replies with every lens's position and the image plane of the whole train. A bench may also have a lit object, and a screen to catch its image on.

## Running it

    stet build
    tmp/main --listen 127.0.0.1:9000 --bench bench.json

There's no sign-in, so anyone who can reach the address can move lenses. The bench is a model in the server's memory, on which a move takes no time, and every carriage starts parked.

## For students

Connect with any TCP client, and send one command on each line: `layout`, `move NAME POSITION`, `park`, `park NAME` or `focus`. Every command needs its newline, even the last in a file. A position is that of a carriage's centre, in whole micrometres. With the sample bench.json:

    > layout
    ok | objective=100000 eyepiece=200000 | image 240000
    > move eyepiece 450000
    ok | objective=100000 eyepiece=450000 | image infinity
    > move objective 500000
    refused blocked-by eyepiece | objective=100000 eyepiece=450000 | image infinity
    > move objective -1
    refused outside-travel 0 2000000 | objective=100000 eyepiece=450000 | image infinity
    > move mirror 0
    error unknown-lens | objective=100000 eyepiece=450000 | image infinity
    > park
    ok | objective=100000 eyepiece=200000 | image 240000

The image plane is for parallel light that enters from the rail's low end, and is `infinity` if the train is afocal. Otherwise it's a position on the rail's scale, to the nearest micrometre, with a tie going to the even one. It may be virtual, off the rail, or even too large for 64 bits.

### Imaging an object onto a screen

Start the server with `--bench imaging.json`. That bench has two more carriages, `object` and `screen`, which move, park and block as a lens does, but don't bend light. Its lenses a and b have focal lengths of 100 mm and 200 mm. `focus` moves the screen to the object's image:

    > layout
    ok | object=0 a=300000 b=850000 screen=1900000 | image 1210000 | object-image 1250000 real upright 0.500
    > focus
    ok | object=0 a=300000 b=850000 screen=1250000 | image 1210000 | object-image 1250000 real upright 0.500

Check that with 1/s + 1/s' = 1/f, a lens at a time. The first lens's image is the second's object.

| Lens | f | s | s' | Image at | Magnification, -s'/s |
|-|-|-|-|-|-|
| a, at 300 mm | 100 mm | 300 mm | 150 mm | 450 mm | -0.5 |
| b, at 850 mm | 200 mm | 400 mm | 400 mm | 1250 mm | -1 |

The two inversions cancel, so the image is upright and half as high as the object. Now move the object, and predict the image before you look. The screen doesn't follow until you focus again, and can't catch a virtual image:

    > move object 100000
    ok | object=100000 a=300000 b=850000 screen=1250000 | image 1210000 | object-image 1316667 real upright 1.333
    > focus
    ok | object=100000 a=300000 b=850000 screen=1316667 | image 1210000 | object-image 1316667 real upright 1.333
    > move b 600000
    ok | object=100000 a=300000 b=600000 screen=1316667 | image infinity | object-image 400000 virtual inverted 2.000
    > focus
    refused no-real-image | object=100000 a=300000 b=600000 screen=1316667 | image infinity | object-image 400000 virtual inverted 2.000

`image` is still for parallel light. `object-image` is there on any bench with an object, and gives:
- The position of the object's image through all the lenses, rounded as the image plane is. The screen has no effect on it.
- `real` if its exact position is at or past the last lens, and otherwise `virtual`.
- `upright` or `inverted`, compared with the object.
- Its height over the object's, to three decimals, with a tie going to the even digit.

If the object's light leaves the last lens exactly parallel, it's just `object-image infinity`. `focus` gets `refused no-real-image` for that, or for a virtual image. Otherwise it's accepted or refused as a move of the screen to that position would be, however far off that is. On a bench with no screen it gets `error no-screen`.

### Parking one carriage

`park` resets the whole bench, for everyone, wherever the carriages are. `park NAME` sends just that carriage to its parking place, and leaves the others where they are. It takes any name that `move` does. The screen doesn't follow a parked lens or object until the next `focus`. With imaging.json, freshly parked:

    > move b 950000
    ok | object=0 a=300000 b=950000 screen=1900000 | image 1264286 | object-image 1283333 real upright 0.333
    > focus
    ok | object=0 a=300000 b=950000 screen=1283333 | image 1264286 | object-image 1283333 real upright 0.333
    > park b
    ok | object=0 a=300000 b=850000 screen=1283333 | image 1210000 | object-image 1250000 real upright 0.500
    > park screen
    ok | object=0 a=300000 b=850000 screen=1900000 | image 1210000 | object-image 1250000 real upright 0.500

If another carriage is in the way, it's refused as a move to that place would be, and nothing moves. Move or park that one first:

    > move a 100000
    ok | object=0 a=100000 b=850000 screen=1900000 | image 1138889 | object-image 1050000 real inverted 2.000
    > move b 200000
    ok | object=0 a=100000 b=200000 screen=1900000 | image 200000 | object-image 400000 real inverted 2.000
    > park a
    refused blocked-by b | object=0 a=100000 b=200000 screen=1900000 | image 200000 | object-image 400000 real inverted 2.000
    > park b
    ok | object=0 a=100000 b=850000 screen=1900000 | image 1138889 | object-image 1050000 real inverted 2.000
    > park a
    ok | object=0 a=300000 b=850000 screen=1900000 | image 1210000 | object-image 1250000 real upright 0.500

### Connections

Blank lines are ignored. The server closes the connection after four silent hours ([sooner if it's full](#when-the-server-is-full)), after a minute's silence partway through a line, once unread replies have backed up for a minute, and after these replies:

| Reply | Why |
|-|-|
| `error bad-command` | The line isn't a command, or its position isn't a whole number that fits in 64 bits |
| `error line-too-long` | The line has over 256 bytes |
| `error unfinished-line` | You closed your sending side partway through a line that isn't blank. It may have been cut short, so it isn't carried out, even if it spells a command |
| `error server-full` | There's no room for another connection, or for another from your address |

If a connection ends before its reply, the command may have been carried out, so ask for the `layout`.

A connection that begins with an HTTP request is closed, and nothing in it is carried out, so a web page can't move a carriage. It gets no reply, unless its first line is too long or unfinished, when it may get that error. A request line that's malformed, or isn't the connection's first line, is treated as any other line that isn't a command.

## For instructors

Edit [bench.json](bench.json) or [imaging.json](imaging.json), and restart the server. The file is only read at startup, and no client can change what it sets. If the file is wrong, it says why and exits with 2. Every length is in whole micrometres.

| Field | Meaning |
|-|-|
| `travel_min_um`, `travel_max_um` | The lowest and highest positions that a carriage's centre can reach, so allow for half a carriage at each end |
| `clearance_um` | The gap between two carriages has to be more than this |
| `lenses` | 1 to 100 lenses, in order from the rail's low end, each with the fields below |
| `name` | Up to 32 ASCII letters, digits, hyphens or underscores |
| `focal_length_um` | Negative for a diverging lens, and never 0 |
| `width_um` | The width of the carriage, which has the lens at its centre |
| `park_um` | Where the lens starts and parks, within the limits and the clearance |
| `object` | Optional: a lit object before the first lens, with a `width_um` and a `park_um`. No lens may then be named `object` |
| `screen` | Optional, and only with an object: a screen after the last lens, with the same two fields. No lens may then be named `screen` |

### When the server is full

The number of places goes by the server's memory and its limit on open files, `ulimit -Hn`: 64 files give 40 places, and 1,024 give 704. The first of these that fits decides what happens to a newcomer:

1. If three quarters of the places are taken, and its address already has 8 connections, it gets `error server-full`, however idle anyone is.
2. If a place is free, it gets that.
3. If any student has been idle for 5 seconds, it takes the place of one.
4. If four or more connections have yet to send their first whole line, it takes the place of one of those, however new.
5. Otherwise it gets `error server-full`.

A student's 5 seconds begin when they connect. They start again at each whole line, even a blank one, and at the first byte of any line after their first, but not at the rest of its bytes. A student whose replies have backed up unread keeps their place for longer, up to the minute after which they're disconnected anyway. One who loses their place gets `error server-full` if they were partway through a line or had never sent one, and otherwise nothing.

**A class behind one shared address may be held to 8 connections,** once others have taken three quarters of the places, even if those others are idle. So allow enough open files that it doesn't come to that. For IPv6, each /48 counts as one address.

### The log

Each refused `move`, `park NAME` or `focus` is logged to standard error, with the blocking carriage or other cause, unless the log can't take it. To keep them all, send the log to a file, and cap its size, since nothing limits how many there are: a script that repeats one can write some 30 MB a second.

Students don't wait for a pipe or a socket that isn't being read. The server holds 1 MB for it, or some 15,000 refusals, and drops the rest. Once it's read again, the log says how many lines it lost, just before its next line or as the server stops:

    (34541 lines weren't written: standard error failed, or wasn't read in time)

That count includes any of the server's other messages. A server that's told to stop waits about 5 seconds for the log to be read. After that, or if it's killed, the lines that it held are lost, and so is the count.

A terminal that stops taking output, as after Ctrl-S, holds everyone up for about half a second, and then its lines are dropped and counted too. That wait may be longer if the terminal belongs to another user.

## What's proved, and what's tested

Proved, for every bench and every `move` whose target fits in 64 bits:
- The carriages of the object, the lenses and the screen keep that order, stay within the travel limits, and have more than the clearance between them. Once a bench file has been read, it's accepted exactly when its parked layout is like that and its names differ.
- A move is refused exactly when it would hit another carriage or leave the limits. If it would hit one, the refusal names the neighbour that's in the way.
- A refused move changes nothing, and an accepted one puts the named carriage at its target and moves no other. `park` alone puts each at its parking place, wherever they are.
- `park NAME` is accepted or refused exactly as a move of that carriage to its parking place would be, and never moves another. It's accepted if the carriage is already there, and is never refused for the travel limits. An unknown name changes nothing.
- The image plane is the thin lens equation's, rounded to the nearest micrometre with a tie going to the even one, and is infinity exactly when the train is afocal.
- The object's image has the position, the way up and the magnification that the thin lens equation gives, with each number rounded once. It's real exactly when it's at or past the last lens, and is infinity exactly when the object's light leaves parallel.
- A `focus` is accepted exactly when there's a screen, the image is real, and the screen may move to its rounded position, however far off that is. Then the screen is there, and nothing else has moved. Any other `focus` changes nothing, and its reply gives the right cause.
- A line is read as the command that it spells, and is a bad command only if it spells none, or its position doesn't fit in 64 bits.
- The bench carries out commands one at a time. Each starts from the layout that the one before it left.
- The reply to a command is one line. It says whether the command was accepted, or why not. Then it gives every carriage's position from just after that command, and the image plane and any object's image for those same positions.
- While a connection lasts, each of its commands goes to the bench once, and gets one reply before the next is read. A command that's refused, or names an unknown lens, gets its reply like any other, and isn't a reason to hang up.
- If a student closes their sending side, and the listener is left with part of a line that isn't blank, `error unfinished-line` is sent once, after the earlier replies. That line never goes to the bench.
- Checking the parked layout, parsing a command, carrying it out and wording its reply can't crash, unless memory runs out, the big-number library runs out of stack, or whatever writes the log crashes.

The proofs stop at Stet's libraries. They trust the mailbox to take each command to the bench and bring the right answer back, and they take the big-number library's own claims as given. The listener, which moves a connection's bytes, may end it at any point, so it isn't proved that a reply arrives.

Checked at run time, as the server starts: the limits on the number of lenses, and on each name, focal length, width and clearance, and that a screen comes with an object.

Only tested:
- That the whole server's replies fit a serial order, since that also depends on the mailbox, and on the server's starting just one bench. Four simulated students act at once, on a bench with an object and a screen and on one without, while some hang up early or the server shuts down, and their replies are checked against an independent model.
- Reading the bench file, refusing one that's wrong or past those limits, and naming the carriage at fault.
- When a connection is closed, and what it's told then: the four hours, the two one-minute limits, what's left of an unfinished line, a line that's too long, who keeps a place on a full server and who gets one (test/places.py, test/idle.py, and slow/backed_up.py, which is run by hand), and one machine that hoards connections (test/addresses.py). The proofs don't rule out a stray message as a connection ends, or a crash in the loop that reads its lines and sends its replies.
- That an HTTP request moves nothing, and what reply it may get.
- The log, including that one which is read late says how many lines it lost, and that students get their replies while nobody reads it (test/log.py).
- Shutting down, and the largest benches under a hundred clients and a flood (test/largest.py). The scripts need Python 3, and those that fill the server need Linux.

## The code

In src/, setup.stet is the bench file, bench.stet has the rules for moving, and optics.stet traces the ray. owner.stet is the one task that holds the bench, talk.stet serves a connection, and protocol.stet has the text. proofs/ holds what the prover saved from its longer searches. [NOTES.md](NOTES.md) lists the rules.
