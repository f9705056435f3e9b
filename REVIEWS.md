# Reviews

## 2027-01-07, at 8a2edf1
No bug was found.

### What was tried, on the built server
- 180,000 random commands on 600 random benches, with and without an object and a screen, against a ray trace in exact fractions that was written for this review. Most benches were tiny, to bring about ties, afocal trains and gaps of exactly the clearance, and the rest had lengths up to about 10^17. Lenses had names such as `park`, `-1` and `screen`. Every reply matched, and the log had one line for each refusal.
- Twenty students moving at once: their 8,000 replies fit one serial order. Also 5,000 connections at once, a shutdown during a flood, and a restart on the same port.
- Odd lines: tabs, CR, NUL, bytes that aren't UTF-8, signs, the ends of 64 bits, 256 and 257 bytes, HTTP requests, a line cut short, and junk among pipelined commands.
- Bench files that were cut short, doubled, linked or piped in, or had a repeated key, a misspelt key, a fraction or a null. Each wrong one was refused with exit code 2.
- Floods of blank lines and of commands, also on a bench of 100 lenses. Another student never waited over 10 ms.
- Both one-minute limits in real time, a full server, and a log that's full or isn't read. The four-hour limit wasn't tried.

### For the owner to decide
None of these counts as a bug. The first two are the libraries' ways of logging and of holding off callers, and the rest are deliberate.

1. **Refusals can go missing from the log,** though NOTES.md says that every one is logged. With standard error on a pipe that wasn't read until later, 200,000 refused moves left 18,564 lines, and one that said `181436 lines weren't written`. Students weren't held up. Logging to a file lost none of 500,000.
2. **A full server can drop a student sooner than the 5 seconds in NOTES.md,** if several haven't yet sent their first line. With room for 40 (`ulimit -n 64`), 40 machines connected and sent nothing. Half a second later a newcomer took the place of one, who got `error server-full`.
3. **One machine can hold a class that shares an address to 8 connections.** With `ulimit -n 1024`, one address opened 528 connections and went quiet. A second address then got 8, and `error server-full` for its ninth, even 7 seconds later. That follows the last rule in NOTES.md, and matters if students come through one gateway.
4. **A last command with no newline is dropped without a word.** Send `move a 250000` with no newline, and close the sending side: there's no reply, and nothing moves. That guards against a target that was cut short, but neither README.md nor NOTES.md says so.
5. **A blocked `park NAME` is refused,** as the open question in NOTES.md describes. It behaves as written there, and no other answer would both keep the carriages apart and leave the others where they are.

## 2027-01-07, at cb62e9d
No bug was found. This review looked where the one above didn't, and its five points still stand.

### What was tried, on the built server
- 35,200 commands on 500 benches of up to 100 lenses, with positions and focal lengths out to both ends of 64 bits, against a new model in exact fractions. Every reply matched. So did an image whose position had about 1,700 digits.
- Up to 200,000 pipelined moves, read at once or 12 seconds late, and then a half-close, a bad line, a long line or a line cut short. Every move got its reply, and nothing after the ending was carried out.
- Up to 2,000 connections flooding `focus` on the largest bench. Neither a student nor a newcomer waited over 0.3 seconds, and memory peaked at 190 MB. Neither 3 million commands nor 100,000 connections that were reset showed a leak.
- Slow students: a byte every 20 seconds, replies read at 1 KB a second, and five silent minutes after a blank line or no line. Also a server that was suspended for 75 seconds. Nobody was dropped. The four-hour limit still hasn't been tried in real time.
- Lines sent a byte at a time, commands that resemble HTTP, telnet's opening bytes, no-break spaces, and 256 bytes before CR LF.
- Bench files with a byte order mark, UTF-16, exponents, quoted numbers, escapes that repeat a name or a key, deep nesting and 200,000 lenses, and one replaced while in use.
- Closed standard streams, a paused terminal, eight signals, listening on IPv6 and `localhost`, and ten newcomers racing for one idle student's place.

### For the owner to decide
None of these counts as a bug. The first three are the listener library's ways of holding off callers and of stopping, and the last two are gaps that README.md names.

1. **A full server can turn a newcomer away, though students have sent no whole line for 5 seconds.** NOTES.md says that the newcomer takes such a student's place. With room for 40 (`ulimit -n 64`):
   - All 40 were silent for 10 seconds, and then each typed one letter. Newcomers got `error server-full` until 5 seconds after that letter.
   - All 40 sent 100,000 commands, and read no replies. Newcomers got `error server-full` for about a minute.
   - All 40 were silent for 7 seconds, and 30 of them shared an address. A newcomer from that address got `error server-full`, so the last rule in NOTES.md wins over this one.
2. **An HTTP request with a very long URL gets a reply,** where NOTES.md says that it gets none. A `POST` to a path of 5,000 bytes got `error line-too-long`, and one of 2,000 got nothing. Both were closed, and the `move` in their bodies wasn't carried out.
3. **A shutdown can lose the replies to commands that were carried out.** A script sent refused moves without reading, and began to read 8 seconds after SIGTERM. It got 1,006 replies and a reset, while the log had 3,640 refusals. One that read at once got them all.
4. **Closing the server's terminal loses the class's layout.** SIGHUP ends the server at once, with no word to students, and the positions are only in memory. An instructor might also send it in the hope of reloading the bench file.
5. **Anyone who can connect can reset the bench, and nothing records it.** A `park` from a second address undid a student's move. Only refusals are logged, and without an address, so an instructor can't tell who did it.
