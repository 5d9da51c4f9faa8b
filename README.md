# Three axis motion stage

A motion controller for a simulated stage. Callers home it over TCP, queue lines and arcs, and poll
its position. It looks ahead through the whole queue, so it carries speed through corners and always
has room to stop, and it refuses any path that would cross a clamp.

    stet build
    tmp/main --listen 127.0.0.1:9000

There's no sign-in, so listen only where you trust every caller. Nothing is saved: after a restart,
mark the clamps and home again.

| Option | Default | Meaning |
|-|-|-|
| `--travel X,Y,Z` | 300000,200000,50000 | Each axis runs from 0 to this many steps. Z points up. |
| `--max-speed N` | 100000 | In steps a second, along the path |
| `--acceleration N` | 500000 | In steps a second squared, for changing speed and turning together |
| `--corner-jump N` | 5000 | How much a corner may change the velocity at once, in steps a second |
| `--start X,Y,Z` | the middle | Where the table is before it's homed |

## A session

Connect with a program such as `nc 127.0.0.1 9000`, and type the lines marked `>`.

    > watch
    ok
    > clamp vise 40000,0,0 60000,30000,20000
    ok
    > home
    ok 1
    done 1 0,0,50000
    > line 10000,10000,5000 80000
    ok 2
    done 2 10000,10000,5000
    > line 90000,10000,5000 20000
    error crosses-clamp vise
    > arc cw 90000,10000,5000 50000,10000 20000
    ok 3
    > jog 0,0,10000 20000
    ok 4
    done 3 90000,10000,5000
    done 4 90000,10000,15000

## The protocol

Each command is a line, and gets one line back that begins with `ok` or `error`. Coordinates are whole
steps, and SPEED is in steps a second. All callers share one stage and one queue.

| Command | What it does | After `ok` |
|-|-|-|
| `home` | Lifts Z to the top, and then goes to X = 0, Y = 0 | the move's id |
| `line X,Y,Z SPEED` | Queues a line to that step | the move's id |
| `jog DX,DY,DZ SPEED` | Queues a line relative to where the queue ends | the move's id |
| `arc cw\|ccw X,Y,Z CX,CY SPEED` | Queues an arc around CX,CY, as seen from above. It's a helix if Z changes, and a full turn if X and Y don't. | the move's id |
| `pause` | Brakes along the path, and keeps the queue | |
| `stop` | Brakes along the path, cancels what's left, and refuses moves until `resume` | |
| `resume` | Ends a pause or a stop | |
| `clamp NAME X,Y,Z X,Y,Z` | Marks a clamp by two opposite corners | |
| `unclamp NAME` | Removes a clamp | |
| `clamps` | Lists the clamps | `NAME=X,Y,Z:X,Y,Z` for each |
| `status` | Polls the stage | `state=moving position=X,Y,Z speed=N queued=N ended=ID time=MS` |
| `limits` | Describes the machine | `travel=X,Y,Z max-speed=N acceleration=N corner-jump=N` |
| `watch` | From now on, sends this connection `done ID X,Y,Z` or `canceled ID` as each move ends | |
| `outcome ID` | Says what became of a move | one of those reports, or `pending ID` |

The state is `unhomed`, `homing`, `idle`, `moving`, `pausing`, `paused`, `stopping` or `stopped`. The
position is `unknown` until homing ends. `ended` is the last move that finished or was canceled, and
`time` is the controller's clock.

A line, jog or arc may end with `from X,Y,Z`, and is then refused unless the queue ends on that step.
Use it if you send moves without waiting for each reply, or share the stage. Otherwise the move after
a refused one starts from a place that you didn't plan for.

| Error | Cause |
|-|-|
| `not-homed`, `stopped` | The stage needs `home` or `resume` first |
| `busy` | `home` with moves in the queue, or `resume` before a stop has ended |
| `out-of-travel`, `crosses-clamp NAME` | Some part of the path isn't allowed |
| `bad-speed` | SPEED isn't from 1 to `--max-speed` |
| `bad-arc` | The ends aren't on one circle around the center |
| `wrong-start` | The queue doesn't end at `from` |
| `queue-full` | 1,000 moves are queued. Send it again when one has ended. |
| `in-the-way` | The new clamp is on the stage, or on a move that hasn't finished |
| `name-taken`, `no-such-clamp`, `too-many-clamps` | Clamps have unique names, and there can be 256 |
| `no-such-move`, `forgotten` | The id was never given out, or isn't among the last 100,000 to end |
| `usage …` | The command is written wrongly |
| `unknown-command`, `line-too-long`, `server-full`, `fell-behind` | These close the connection. The last is for a watcher that's 100,000 reports behind. |

## What's proved

- A move's path ends on exactly the step that was asked for, and starts on the step where the one
  before it ends. When the queue runs dry, the stage is on the last move's step.
- The stage is never in a clamp or outside its travel, and neither is any part of a queued path.
- A refused move changes nothing, and a stage that isn't marked as homed refuses every line and arc.
- The stage can always stop by the end of its queue. Its speed along the path keeps to the
  acceleration limit in every millisecond, including in a pause or a stop.
- It's never faster than a move asked for. It takes a corner no faster than the speed that was worked
  out for it, or at a crawl that it could stop from in a millisecond. Working out that speed, and a
  path's length, is only tested.
- A pause brakes, and skips none of the path. Unless it's paused or stopped, the stage never stalls.

## What's only tested, or checked at run time

- Tested: all that uses floating point. A circle is followed to within a step, braking on a curve
  keeps to the acceleration limit, and a corner keeps to `--corner-jump`.
- Tested: that safe moves are accepted, that the stage counts as homed only once it's home, the
  reports, the protocol, keeping time with the clock, and callers who act at once.
- Checked at run time: each report is for the move after the last one, so none is skipped or repeated.
