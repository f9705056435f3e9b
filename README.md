# Shared motor bench server

A teaching optics lab has one long bench, with lenses on carriages along a single rail. This server lets a whole class move those lenses at once, each student from their own computer. It refuses a move that would make carriages collide, and replies with every lens's position and the image plane of the whole train. A bench may also have a lit object, and a screen to catch its image on.

The bench is a model in the server's memory, on which a move takes no time. The rules for moving and the optics are proved, while the network and the log are mostly just tested. [A later section](#whats-proved-and-whats-only-tested) says exactly which is which.

## Running it

You need the Stet compiler, `stet`. From this folder, build the server, and start it with the sample bench:

    stet build
    tmp/main --listen 127.0.0.1:9000 --bench bench.json

Once it prints `listening on 127.0.0.1:9000`, connect from a second terminal. Any TCP client will do, such as `nc 127.0.0.1 9000`. This one needs only bash:

    bash -c 'exec 3<>/dev/tcp/127.0.0.1/9000
      while read -rp "> " line; do [ "$line" ] && echo "$line" >&3 && head -n 1 <&3; done'

Type a command at its prompt, and the server replies:

    > move eyepiece 300000
    ok | objective=100000 eyepiece=300000 | image 333333

The eyepiece is now 300 mm along the rail, and the two lenses bring parallel light to a focus at about 333 mm. Ctrl-D leaves that client, and Ctrl-C stops the server.

For a class, listen on an address that the students' computers can reach. There's no sign-in, so anyone who can reach it can move lenses. Every carriage starts parked, and the positions are lost when the server stops, as it does if you close its terminal.

## For students

Send one command on each line: `layout`, `move NAME POSITION`, `park`, `park NAME` or `focus`. Every command needs its newline, even the last in a file. A position is that of a carriage's centre, in whole micrometres. With the sample bench.json, freshly parked:

    > layout
    ok | objective=100000 eyepiece=200000 | image 240000
    > move eyepiece 450000
    ok | objective=100000 eyepiece=450000 | image infinity
    > move objective 500000
    refused blocked-by eyepiece | objective=100000 eyepiece=450000 | image infinity
    > move objective -1
    refused outside-travel 0 2000000 | objective=100000 eyepiece=450000 | image infinity
    > move mirror 0
    error unknown-lens | objective=100000 eyepiece=450000 | image infinity
    > park
    ok | objective=100000 eyepiece=200000 | image 240000

The image plane is for parallel light that enters from the rail's low end, and is `infinity` if the train is afocal. Otherwise it's a position on the rail's scale, to the nearest micrometre, with a tie going to the even one. It may be virtual, off the rail, or even too large for 64 bits.

### Imaging an object onto a screen

Start the server with `--bench imaging.json`. That bench has two more carriages, `object` and `screen`, which move, park and block as a lens does, but don't bend light. Its lenses a and b have focal lengths of 100 mm and 200 mm. `focus` moves the screen to the object's image:

    > layout
    ok | object=0 a=300000 b=850000 screen=1900000 | image 1210000 | object-image 1250000 real upright 0.500
    > focus
    ok | object=0 a=300000 b=850000 screen=1250000 | image 1210000 | object-image 1250000 real upright 0.500

Check that with 1/s + 1/s' = 1/f, a lens at a time. The first lens's image is the second's object.

| Lens | f | s | s' | Image at | Magnification, -s'/s |
|-|-|-|-|-|-|
| a, at 300 mm | 100 mm | 300 mm | 150 mm | 450 mm | -0.5 |
| b, at 850 mm | 200 mm | 400 mm | 400 mm | 1250 mm | -1 |

The two inversions cancel, so the image is upright and half as high as the object. Now move the object, and predict the image before you look. The screen doesn't follow until you focus again, and can't catch a virtual image:

    > move object 100000
    ok | object=100000 a=300000 b=850000 screen=1250000 | image 1210000 | object-image 1316667 real upright 1.333
    > focus
    ok | object=100000 a=300000 b=850000 screen=1316667 | image 1210000 | object-image 1316667 real upright 1.333
    > move b 600000
    ok | object=100000 a=300000 b=600000 screen=1316667 | image infinity | object-image 400000 virtual inverted 2.000
    > focus
    refused no-real-image | object=100000 a=300000 b=600000 screen=1316667 | image infinity | object-image 400000 virtual inverted 2.000

`image` is still for parallel light. `object-image` is there on any bench with an object, and gives:
- The position of the object's image through all the lenses, rounded as the image plane is. The screen has no effect on it.
- `real` if its exact position is at or past the last lens, and otherwise `virtual`.
- `upright` or `inverted`, compared with the object.
- Its height over the object's, to three decimals, with a tie going to the even digit.

If the object's light leaves the last lens exactly parallel, it's just `object-image infinity`. `focus` gets `refused no-real-image` for that, or for a virtual image. Otherwise it's accepted or refused as a move of the screen to that position would be, however far off that is. On a bench with no screen it gets `error no-screen`.

### Parking one carriage

`park` resets the whole bench, for everyone, wherever the carriages are. `park NAME` sends just that carriage to its parking place, and leaves the others where they are. It takes any name that `move` does. The screen doesn't follow a parked lens or object until the next `focus`. With imaging.json, freshly parked:

    > move b 950000
    ok | object=0 a=300000 b=950000 screen=1900000 | image 1264286 | object-image 1283333 real upright 0.333
    > focus
    ok | object=0 a=300000 b=950000 screen=1283333 | image 1264286 | object-image 1283333 real upright 0.333
    > park b
    ok | object=0 a=300000 b=850000 screen=1283333 | image 1210000 | object-image 1250000 real upright 0.500
    > park screen
    ok | object=0 a=300000 b=850000 screen=1900000 | image 1210000 | object-image 1250000 real upright 0.500

If another carriage is in the way, it's refused as a move to that place would be, and nothing moves. Move or park that one first:

    > move a 100000
    ok | object=0 a=100000 b=850000 screen=1900000 | image 1138889 | object-image 1050000 real inverted 2.000
    > move b 200000
    ok | object=0 a=100000 b=200000 screen=1900000 | image 200000 | object-image 400000 real inverted 2.000
    > park a
    refused blocked-by b | object=0 a=100000 b=200000 screen=1900000 | image 200000 | object-image 400000 real inverted 2.000
    > park b
    ok | object=0 a=100000 b=850000 screen=1900000 | image 1138889 | object-image 1050000 real inverted 2.000
    > park a
    ok | object=0 a=300000 b=850000 screen=1900000 | image 1210000 | object-image 1250000 real upright 0.500

### Connections

Blank lines are ignored. The server closes the connection after four silent hours ([sooner if it's full](#when-the-server-is-full)), after a minute's silence partway through a line, once unread replies have backed up for a minute, and after these replies:

| Reply | Why |
|-|-|
| `error bad-command` | The line isn't a command, or its position isn't a whole number that fits in 64 bits |
| `error line-too-long` | The line has over 256 bytes |
| `error unfinished-line` | You closed your sending side partway through a line that isn't blank. It may have been cut short, so it isn't carried out, even if it spells a command |
| `error server-full` | There's no room for another connection, or for another from your address |

If a connection ends before its reply, the command may have been carried out, so ask for the `layout`.

A connection that begins with an HTTP request is closed, and nothing in it is carried out, so a web page can't move a carriage. It gets no reply, unless its first line is too long or unfinished, when it may get that error. A request line that's malformed, or isn't the connection's first line, is treated as any other line that isn't a command.

## For instructors

Edit [bench.json](bench.json) or [imaging.json](imaging.json), and restart the server. The file is only read at startup, and no client can change what it sets. If the file is wrong, it says why and exits with 2. Every length is in whole micrometres.

| Field | Meaning |
|-|-|
| `travel_min_um`, `travel_max_um` | The lowest and highest positions that a carriage's centre can reach, so allow for half a carriage at each end |
| `clearance_um` | The gap between two carriages has to be more than this |
| `lenses` | 1 to 100 lenses, in order from the rail's low end, each with the fields below |
| `name` | Up to 32 ASCII letters, digits, hyphens or underscores |
| `focal_length_um` | Negative for a diverging lens, and never 0 |
| `width_um` | The width of the carriage, which has the lens at its centre |
| `park_um` | Where the lens starts and parks, within the limits and the clearance |
| `object` | Optional: a lit object before the first lens, with a `width_um` and a `park_um`. No lens may then be named `object` |
| `screen` | Optional, and only with an object: a screen after the last lens, with the same two fields. No lens may then be named `screen` |

### When the server is full

The number of places goes by the server's memory and its limit on open files, `ulimit -Hn`: 64 files give 40 places, and 1,024 give 704. The first of these that fits decides what happens to a newcomer:

1. If three quarters of the places are taken, and its address already has 8 connections, it gets `error server-full`, however idle anyone is.
2. If a place is free, it gets that.
3. If any student has been idle for 5 seconds, it takes the place of one.
4. If four or more connections have yet to send their first whole line, it takes the place of one of those, however new.
5. Otherwise it gets `error server-full`.

A student's 5 seconds begin when they connect. They start again at each whole line, even a blank one, and at the first byte of any line after their first, but not at the rest of its bytes. A student whose replies have backed up unread keeps their place for longer, up to the minute after which they're disconnected anyway. One who loses their place gets `error server-full` if they were partway through a line or had never sent one, and otherwise nothing.

**A class behind one shared address may be held to 8 connections,** once others have taken three quarters of the places, even if those others are idle. So allow enough open files that it doesn't come to that. For IPv6, each /48 counts as one address.

### The log

Each refused `move`, `park NAME` or `focus` is logged to standard error, with the blocking carriage or other cause, unless the log can't take it. To keep them all, send the log to a file, and cap its size, since nothing limits how many there are: a script that repeats one can write some 30 MB a second.

Students don't wait for a pipe or a socket that isn't being read. The server holds 1 MB for it, or some 15,000 refusals, and drops the rest. Once it's read again, the log says how many lines it lost, just before its next line or as the server stops:

    (34541 lines weren't written: standard error failed, or wasn't read in time)

That count includes any of the server's other messages. A server that's told to stop waits about 5 seconds for the log to be read. After that, or if it's killed, the lines that it held are lost, and so is the count.

A terminal that stops taking output, as after Ctrl-S, holds everyone up for about half a second, and then its lines are dropped and counted too. That wait may be longer if the terminal belongs to another user.

## What's proved, and what's only tested

A rule that's *proved* has been shown by the compiler to hold for every input. One that's *only tested* has been tried on examples, many of them random, and could still fail on another.

### Proved

These hold for every bench, and for every `move` whose target fits in 64 bits, which is up to about 9 billion kilometres either way.

**Carriages don't collide.**
- The object, the lenses and the screen keep their order along the rail. Their carriages stay within the travel limits, with more than the clearance between them.
- Once a bench file has been read, it's accepted exactly when its parked carriages obey that rule and have different names.

**A command does what it says, or nothing.**
- A `move` is refused exactly when the carriage would hit another or leave the travel limits. If it would hit one, the refusal names the neighbour that's in the way.
- An accepted `move` puts that carriage at its target, and moves no other. A refused one changes nothing.
- `park` puts every carriage at its parking place, wherever they are.
- `park NAME` is accepted or refused exactly as a move to that carriage's parking place would be, and never moves another. It's accepted if the carriage is already there, and is never refused for the travel limits.
- `focus` is accepted exactly when there's a screen, the object's image is real, and the screen may move to the image's rounded position, however far off that is. Then the screen is there, and nothing else has moved. Any other `focus` changes nothing, and its reply gives the right cause.
- A command that names an unknown carriage changes nothing.

**The optics are exact.**
- The image plane is the one that the thin lens equation gives, to the nearest micrometre, with a tie going to the even one. It's `infinity` exactly when the train is afocal.
- The object's image has the position, the way up and the magnification that the same equation gives, and each number is rounded only once. It's real exactly when it's at or past the last lens, and `infinity` exactly when the object's light leaves parallel.

**Each command gets its own answer.**
- A line is read as the command that it spells. It's a bad command only if it spells none, or its position doesn't fit in 64 bits.
- The bench carries out one command at a time, and each starts from the layout that the one before it left.
- A reply is one line, which says whether the command was accepted, or why not. It gives every carriage's position from just after that command, and the images for those same positions.
- While a connection lasts, each of its commands is passed to the bench once, and gets one reply before the next is read. The server doesn't hang up because a command was refused, or named an unknown carriage.
- If a student closes their sending side, and the server is left holding part of a line that isn't blank, it sends `error unfinished-line` once, after the earlier replies. That line never reaches the bench.

**The server's own calculations don't crash.** That covers checking the parked layout, parsing a command, carrying it out and wording its reply. It doesn't cover running out of memory, a crash in whatever writes the log, or the library for large numbers running out of stack.

### What the proofs take on trust

The proofs stop where Stet's libraries begin. Three of those matter most.

- The first is a queue, which Stet calls a *mailbox*. It's trusted to take each student's command to the bench and bring the right answer back, without getting stuck.
- The second, the *listener*, accepts connections and sends and receives their bytes. It may end a connection at any point, so it isn't proved that a reply arrives.
- The third does arithmetic on numbers of any size. What it claims about its own answers is taken as given.

### Checked each time the server starts

The server checks the limits on the number of lenses, and on each name, focal length, width and clearance. It also checks that a screen comes with an object.

### Only tested

- **The whole server's replies are ones that the students could have got by taking turns.** That also depends on the mailbox, and on the server's starting just one bench. In the tests, four simulated students act at once, on a bench with an object and a screen and on one without, while some hang up early or the server shuts down. Their replies are compared with a separate model of the bench.
- **The bench file is read correctly.** One that's wrong or past the limits is refused, and the message names the carriage at fault.
- **A connection is closed at the right time, and with the right message.** That covers the four hours, the two one-minute limits, what's left of an unfinished line, and a line that's too long. The proofs don't rule out a stray message as a connection ends, or a crash in the code that reads its lines and sends its replies.
- **A full server gives out its places as [described above](#when-the-server-is-full),** even when one machine hoards connections.
- **An HTTP request moves nothing,** and gets no reply but those [described above](#connections).
- **The log has the right lines.** One that's read late says how many it lost, and students get their replies while nobody reads it.
- **The server shuts down cleanly,** and copes with the largest benches under a hundred clients and a flood of commands.

## Running the proofs and the tests

Run these from this folder. A change has to pass the first two. The third takes just over a minute, so it's run by hand, and exits with 0 if it passes. The scripts need Python 3, and those that fill the server need Linux.

    stet prove --thorough
    stet test --thorough --scripts
    stet build && PROGRAM=tmp/main PORT=9001 slow/backed_up.py

While you work, a plain `stet test` takes a few seconds, and leaves out the scripts.

| Where | What it tests |
|-|-|
| src/bench.tests, src/optics.tests | The rules for moving, and the optics, without a server |
| src/scenarios/ | The whole server on a simulated network and clock, with a file for each topic: `startup`, `commands`, `moving`, `parking`, `imaging`, `concurrency`, `endings`, `http` and `log`. `readme` plays every transcript on this page. They share `lab`, `benches` and `model` |
| test/places.py, test/idle.py, test/addresses.py | The built server when it's full: who gets a place, who counts as idle, and what one address may hold |
| test/log.py | A log that's read late or never |
| test/largest.py | The largest benches, with a crowd and a flood |
| test/second_server.py | That a second server can't share the first one's address |
| slow/backed_up.py | That students who read no replies keep a full server's places for a minute, and no longer |

The scripts start the server through test/lab.py.

## The code

In src/, main.stet starts the server, setup.stet describes the bench file, bench.stet has the rules for moving, and optics.stet traces the ray. owner.stet is the one task that holds the bench, talk.stet serves a connection, and protocol.stet has the text of commands and replies. The proved rules are the `claim` lines in those files, and proofs/ holds what the prover saved from its longer searches. [NOTES.md](NOTES.md) lists the rules that must always hold, and a few smaller ones that this page leaves out.
