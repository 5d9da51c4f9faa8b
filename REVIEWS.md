# Reviews

## 2027-01-06, at c2a13f8

Two bugs, both where a `stop` meets a slow check.

Each case starts from a server with the default options, homed and idle at 20000,100000,45000, with ids
1 and 2 used. A, B and C are separate connections. These jobs are stored:

- `rings` is 49,000 times `arc cw 0,0,0 90000,0 100000`, and takes about 2 seconds to check.
- `peck` is `jog 0,0,-1000 20000` and `jog 0,0,1000 20000`.

### Bug 1: a run or a move that's waiting its turn gets past a stop, and cuts where the stage halted

| Second | Caller | Sent | Answer |
|-|-|-|-|
| 0 | A | `jog 10000,0,0 1000` | `ok 3`, so the queue ends at X = 30000 |
| 0 | A | `run rings` | `error stopped`, after 2 seconds |
| 0.2 | C | `run peck` | **`ok 4 5`**, just after A's answer |
| 0.4 | B | `stop` | `ok`, and move 3 is canceled |
| 0.9 | B | `resume` | `ok` |

**What it did:** `done 4 20400,100000,44000`. The tool plunged where the stop left it, 9,600 steps from
where the queue ended when C sent the job. A single `jog 0,0,-1000 20000` does the same. That jog, or a
`home`, is also accepted and carried out if it's sent while the state is `stopped`, half a second before
the `resume`.

**The right answer:** `error stopped`, or ids that are reported as `canceled`. README.md says that `stop`
"cancels what's left, and refuses moves until `resume`", and NOTES.md refuses A's run because the queue
no longer ends where it was to start, which is as true of C's. Without `run rings`, the peck is canceled,
and the jog that's sent during the stop gets `error stopped`. With `from`, C's run gets `wrong-start`.

### Bug 2: a run survives a stop during its check, if the canceled queue ended where the stage is

| Second | Caller | Sent | Answer |
|-|-|-|-|
| 0 | A | `pause` | `ok` |
| 0 | A | `arc cw 20000,100000,45000 110000,100000 100000` | `ok 3` |
| 0 | A | `run rings` | **`ok 4 49003`**, after 2 seconds |
| 0.3 | B | `stop`, and once the state is `stopped`, `outcome 3` | `ok`, and `ok canceled 3` |
| 0.3 | B | `resume` | `ok` |

**What it did:** nearly 2 seconds after the operator had emptied the queue, the stage set off at full
speed with `queued=49000`. A `run peck` in place of the arc does the same.

**The right answer:** `error stopped`. NOTES.md says "A `run` is refused as `stopped` if a stop cancels
moves during its check, even if the stage has been resumed by then".

### For the owner to decide

README.md or NOTES.md allows each of these, but they could hurt. All were seen on the built server.

1. **Should `cancel` hold the stage back while it waits its turn?** Send `jog 10000,0,0 10000`,
   `jog 0,0,-1000 20000` and `run rings`. B's `cancel 4`, sent 9,000 steps short of the plunge, waited
   2.1 seconds and got `too-late`. The plunge was cut, and all of `rings` stayed queued. README.md says
   that a check can take two minutes.
2. **Should a `stop` pass its own connection's waiting command?** A `stop` sent behind a waiting
   `cancel` was answered after 2.2 seconds, and the stage moved on meanwhile. It's the natural thing to
   type when a `cancel` gets no answer.
3. **Is `too-late` right for a move that hasn't begun?** At full speed, `cancel` was refused 11,450 steps
   short of the move. This is the open question in NOTES.md.
4. **Should a watcher get reports during its own `check`?** While one waited for `check rings`, another
   caller ran and took back a job of 50,000 jogs three times, in 0.2 seconds. The watcher got its reply
   and `error fell-behind`, and none of the reports.

### Tried, with no bug found

- 40 random sessions over TCP, on machines of 8 to 30,000 steps, against a separate model: 20,000 lines,
  jogs and arcs, singly and in jobs, with 2,400 cancels, and clamps, pauses and stops. The ids, counts,
  reports and last steps agreed. No accepted curve met a clamp or left the travel, `check` agreed with
  `run`, and the polled positions kept to the acceleration limit plus one corner's jump.
- Odd text: ids of 0, -1 and 2^63, lines of 1,024 and 1,025 bytes, tabs, CRLF, bad UTF-8, a job named
  `from`, a command cut off before its newline, and a caller that half-closes during a check.
- A machine with no travel, a server frozen for 8 seconds while moving, and a restart during a check.
- 50,000 circles of radius 1,000,000, run and taken back twice: 7 seconds a run, and 171 MB at most.
- 900 checks at once, and 200 runs at once on a queue of 47,000. The slowest `status` took 75 ms.
- 16,000 runs of a three-move job during a pause. Each is slower than the last, up to 3 ms, and they
  took 28 seconds in all.
