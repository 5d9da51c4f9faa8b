# Reviews

## 2027-01-06, at c2a13f8

Two bugs, both where a `stop` meets a slow check.

Each case starts from a server with the default options, homed and idle at 20000,100000,45000, with ids
1 and 2 used. A, B and C are separate connections. These jobs are stored:

- `rings` is 49,000 times `arc cw 0,0,0 90000,0 100000`, and takes about 2 seconds to check.
- `peck` is `jog 0,0,-1000 20000` and `jog 0,0,1000 20000`.

### Bug 1: a run or a move that's waiting its turn gets past a stop, and cuts where the stage halted

| Second | Caller | Sent | Answer |
|-|-|-|-|
| 0 | A | `jog 10000,0,0 1000` | `ok 3`, so the queue ends at X = 30000 |
| 0 | A | `run rings` | `error stopped`, after 2 seconds |
| 0.2 | C | `run peck` | **`ok 4 5`**, just after A's answer |
| 0.4 | B | `stop` | `ok`, and move 3 is canceled |
| 0.9 | B | `resume` | `ok` |

**What it did:** `done 4 20400,100000,44000`. The tool plunged where the stop left it, 9,600 steps from
where the queue ended when C sent the job. A single `jog 0,0,-1000 20000` does the same. That jog, or a
`home`, is also accepted and carried out if it's sent while the state is `stopped`, half a second before
the `resume`.

**The right answer:** `error stopped`, or ids that are reported as `canceled`. README.md says that `stop`
"cancels what's left, and refuses moves until `resume`", and NOTES.md refuses A's run because the queue
no longer ends where it was to start, which is as true of C's. Without `run rings`, the peck is canceled,
and the jog that's sent during the stop gets `error stopped`. With `from`, C's run gets `wrong-start`.

### Bug 2: a run survives a stop during its check, if the canceled queue ended where the stage is

| Second | Caller | Sent | Answer |
|-|-|-|-|
| 0 | A | `pause` | `ok` |
| 0 | A | `arc cw 20000,100000,45000 110000,100000 100000` | `ok 3` |
| 0 | A | `run rings` | **`ok 4 49003`**, after 2 seconds |
| 0.3 | B | `stop`, and once the state is `stopped`, `outcome 3` | `ok`, and `ok canceled 3` |
| 0.3 | B | `resume` | `ok` |

**What it did:** nearly 2 seconds after the operator had emptied the queue, the stage set off at full
speed with `queued=49000`. A `run peck` in place of the arc does the same.

**The right answer:** `error stopped`. NOTES.md says "A `run` is refused as `stopped` if a stop cancels
moves during its check, even if the stage has been resumed by then".

### For the owner to decide

README.md or NOTES.md allows each of these, but they could hurt. All were seen on the built server.

1. **Should `cancel` hold the stage back while it waits its turn?** Send `jog 10000,0,0 10000`,
   `jog 0,0,-1000 20000` and `run rings`. B's `cancel 4`, sent 9,000 steps short of the plunge, waited
   2.1 seconds and got `too-late`. The plunge was cut, and all of `rings` stayed queued. README.md says
   that a check can take two minutes.
2. **Should a `stop` pass its own connection's waiting command?** A `stop` sent behind a waiting
   `cancel` was answered after 2.2 seconds, and the stage moved on meanwhile. It's the natural thing to
   type when a `cancel` gets no answer.
3. **Is `too-late` right for a move that hasn't begun?** At full speed, `cancel` was refused 11,450 steps
   short of the move. This is the open question in NOTES.md.
4. **Should a watcher get reports during its own `check`?** While one waited for `check rings`, another
   caller ran and took back a job of 50,000 jogs three times, in 0.2 seconds. The watcher got its reply
   and `error fell-behind`, and none of the reports.

### Tried, with no bug found

- 40 random sessions over TCP, on machines of 8 to 30,000 steps, against a separate model: 20,000 lines,
  jogs and arcs, singly and in jobs, with 2,400 cancels, and clamps, pauses and stops. The ids, counts,
  reports and last steps agreed. No accepted curve met a clamp or left the travel, `check` agreed with
  `run`, and the polled positions kept to the acceleration limit plus one corner's jump.
- Odd text: ids of 0, -1 and 2^63, lines of 1,024 and 1,025 bytes, tabs, CRLF, bad UTF-8, a job named
  `from`, a command cut off before its newline, and a caller that half-closes during a check.
- A machine with no travel, a server frozen for 8 seconds while moving, and a restart during a check.
- 50,000 circles of radius 1,000,000, run and taken back twice: 7 seconds a run, and 171 MB at most.
- 900 checks at once, and 200 runs at once on a queue of 47,000. The slowest `status` took 75 ms.
- 16,000 runs of a three-move job during a pause. Each is slower than the last, up to 3 ms, and they
  took 28 seconds in all.

## 2027-01-06, at c37e5e6

No new bug. The code hasn't changed since the review above, so its two bugs are still open. This one
looked at callers that leave or fall silent, shutdowns, the slowest check, and large, fast machines.

### For the owner to decide

All were seen on the built server with the default options. `rings` is the job from the review above.

1. **Should a silent caller be dropped while the stage moves?** README.md says to "keep a connection free
   for `stop`", but the server closes that connection after 10 minutes, without a word. 610 seconds into
   a slow cut, a `stop` on it got no answer, and the stage cut on. Only NOTES.md gives the limit. Typing
   `STOP` loses the connection too, as `unknown-command`, so the `stop` that follows does nothing.
2. **Should a job that's sent again be able to run garbled?** Take `job tag 4`, and an `add` each for
   `jog 0,0,-1000 20000`, `jog 5000,0,0 50000`, `jog 0,5000,0 50000` and `jog 0,0,1000 20000`. Send just
   the first three lines, as if cut off. Then send all five and `run tag`, without waiting for replies.
   They're `name-taken`, `ok 3`, `ok 4`, `job-full` twice, and **`ok`** for the run. The tool plunged
   twice, to 2,000 steps deep, and never lifted. `jobs` shows `tag=4/4`.
3. **Should a `run` start if its caller left before the answer?** A caller sent `run rings` and closed
   after 0.2 seconds, as with Ctrl-C. `status` said `idle` and `queued=0`, and 3 seconds later the stage
   was at full speed with `queued=49000`. A retry on a new connection queues a second copy, and `from`
   doesn't prevent that for a job that ends where it starts.
4. **Must a shutdown end the stage at once?** NOTES.md says that it does, "with no more reports". That
   held while the other callers were idle. But if a caller has sent part of a line, the server lasts up
   to 3.5 seconds after SIGTERM, and the stage keeps cutting. With 20 times `jog 10000,0,0 20000` queued,
   a watcher that had sent `sta` got three more `done` reports. It sent `tus` after 1.8 seconds, and saw
   the stage 36,000 steps further on. The other watchers were told of none of that. A jog that was
   waiting behind `run rings` also got `ok` after SIGTERM, while the run was dropped. I don't count this
   as a bug, since it's the server library's way of stopping.
5. **How is the stage to be homed past a tall clamp?** On a fresh server, after
   `clamp post 70000,45000,0 80000,55000,50000`, `home` gets `crosses-clamp post`, and a jog around the
   post gets `not-homed`. The only way on is `unclamp`, after which `home` drives through that place.
6. **Should an arc whose ends are nearly on one spoke be refused?** From 20000,100000,45000, an arc to
   20001,100000,45000 around 60000,100000 is `bad-arc`. Around 60000,100001 it's accepted: `ccw` moves one
   step, and `cw` cuts a whole circle 80,000 steps across.
7. **Should README.md warn callers to read their replies?** One sent 900 jogs and closed without reading,
   and just the first 546 were queued. None had been acknowledged to it, but it's part of a cut.

One figure in NOTES.md misleads. It says that a right angle changes the velocity by 3,500 steps a second.
The stage takes one at up to 3,535, so that's the change on each axis, and the whole change is 5,000.
That's within `--corner-jump`.

### Tried, with no bug found

- A search for a path that breaks rule 4: 22,600 jobs of lines and arcs, each varied from the worst so
  far, on four machines 2,000,000 steps wide with accelerations of 20 to 100 million. By the polled steps,
  less rounding, the worst used 96% of the allowed change of velocity. Each ended on its exact step.
- The slowest check, 50,000 of the largest circles with 250 clamps just inside them, as a `run` and a
  `check` at once: 80 seconds and 163 MB. The slowest `status` took 12 ms, even on a new connection.
- Running and stopping those circles 14 times: 182 MB at most, with no growth after the third.
- Bursts of 1,000 arcs among 250 clamps, 250 clamps against large circles, and 2,000 cancels on a full
  queue. Another caller's slowest `status` took 10 ms. Eight slow checks didn't delay a small `run`.
- 20 callers that waited behind a slow run were served in order.
- 300 stops from callers that closed at once, some with unread reports. All took effect.
- On the real clock: a watcher that was silent for 10 minutes, one that was partway through a line, and a
  command typed at a letter every 30 seconds.
- 50,000 `add`s sent before reading a reply, an unknown command amid 20,500 jogs, the 257th clamp, both
  sides of `forgotten`, numbers such as `+5`, `010`, `1e3` and `0x10`, and options just past their limits.
