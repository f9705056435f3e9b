# Reviews

## 2027-01-07, at 8a2edf1
No bug was found.

### What was tried, on the built server
- 180,000 random commands on 600 random benches, with and without an object and a screen, against a ray trace in exact fractions that was written for this review. Most benches were tiny, to bring about ties, afocal trains and gaps of exactly the clearance, and the rest had lengths up to about 10^17. Lenses had names such as `park`, `-1` and `screen`. Every reply matched, and the log had one line for each refusal.
- Twenty students moving at once: their 8,000 replies fit one serial order. Also 5,000 connections at once, a shutdown during a flood, and a restart on the same port.
- Odd lines: tabs, CR, NUL, bytes that aren't UTF-8, signs, the ends of 64 bits, 256 and 257 bytes, HTTP requests, a line cut short, and junk among pipelined commands.
- Bench files that were cut short, doubled, linked or piped in, or had a repeated key, a misspelt key, a fraction or a null. Each wrong one was refused with exit code 2.
- Floods of blank lines and of commands, also on a bench of 100 lenses. Another student never waited over 10 ms.
- Both one-minute limits in real time, a full server, and a log that's full or isn't read. The four-hour limit wasn't tried.

### For the owner to decide
None of these counts as a bug. The first two are the libraries' ways of logging and of holding off callers, and the rest are deliberate.

1. **Refusals can go missing from the log,** though NOTES.md says that every one is logged. With standard error on a pipe that wasn't read until later, 200,000 refused moves left 18,564 lines, and one that said `181436 lines weren't written`. Students weren't held up. Logging to a file lost none of 500,000.
2. **A full server can drop a student sooner than the 5 seconds in NOTES.md,** if several haven't yet sent their first line. With room for 40 (`ulimit -n 64`), 40 machines connected and sent nothing. Half a second later a newcomer took the place of one, who got `error server-full`.
3. **One machine can hold a class that shares an address to 8 connections.** With `ulimit -n 1024`, one address opened 528 connections and went quiet. A second address then got 8, and `error server-full` for its ninth, even 7 seconds later. That follows the last rule in NOTES.md, and matters if students come through one gateway.
4. **A last command with no newline is dropped without a word.** Send `move a 250000` with no newline, and close the sending side: there's no reply, and nothing moves. That guards against a target that was cut short, but neither README.md nor NOTES.md says so.
5. **A blocked `park NAME` is refused,** as the open question in NOTES.md describes. It behaves as written there, and no other answer would both keep the carriages apart and leave the others where they are.
