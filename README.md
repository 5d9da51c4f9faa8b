# Three axis motion stage

A motion controller for a simulated stage. Callers home it over TCP, queue lines and arcs, and poll
its position. It looks ahead through the whole queue, so it carries speed through corners and always
has room to stop, and it refuses any path that would cross a clamp.

    stet build
    tmp/main --listen 127.0.0.1:9000

There's no sign-in, so listen only where you trust every caller. Nothing is saved: after a restart,
mark the clamps and home again.

| Option | Default | Meaning |
|-|-|-|
| `--travel X,Y,Z` | 300000,200000,50000 | Each axis runs from 0 to this many steps. Z points up. |
| `--max-speed N` | 100000 | In steps a second, along the path |
| `--acceleration N` | 500000 | In steps a second squared, for changing speed and turning together |
| `--corner-jump N` | 5000 | How much a corner may change the velocity at once, in steps a second |
| `--start X,Y,Z` | the middle | Where the table is before it's homed |

## A session

Connect with a program such as `nc 127.0.0.1 9000`, and type the lines marked `>`.

    > watch
    ok
    > clamp vise 40000,0,0 60000,30000,20000
    ok
    > home
    ok 1
    done 1 0,0,50000
    > line 10000,10000,5000 80000
    ok 2
    done 2 10000,10000,5000
    > line 90000,10000,5000 20000
    error crosses-clamp vise
    > arc cw 90000,10000,5000 50000,10000 20000
    ok 3
    > jog 0,0,10000 20000
    ok 4
    done 3 90000,10000,5000
    done 4 90000,10000,15000

## The protocol

Each command is a line, and gets one line back that begins with `ok` or `error`. Coordinates are whole
steps, and SPEED is in steps a second. All callers share one stage and one queue.

| Command | What it does | After `ok` |
|-|-|-|
| `home` | Lifts Z to the top, and then goes to X = 0, Y = 0 | the move's id |
| `line X,Y,Z SPEED` | Queues a line to that step | the move's id |
| `jog DX,DY,DZ SPEED` | Queues a line relative to where the queue ends | the move's id |
| `arc cw\|ccw X,Y,Z CX,CY SPEED` | Queues an arc around CX,CY, as seen from above. It's a helix if Z changes, and a full turn if X and Y don't. | the move's id |
| `pause` | Brakes along the path, and keeps the queue | |
| `stop` | Brakes along the path, cancels what's left, and refuses moves until `resume` | |
| `resume` | Ends a pause or a stop | |
| `clamp NAME X,Y,Z X,Y,Z` | Marks a clamp by two opposite corners | |
| `unclamp NAME` | Removes a clamp | |
| `clamps` | Lists the clamps | `NAME=X,Y,Z:X,Y,Z` for each |
| `status` | Polls the stage | `state=moving position=X,Y,Z speed=N queued=N ended=ID time=MS` |
| `limits` | Describes the machine | `travel=X,Y,Z max-speed=N acceleration=N corner-jump=N` |
| `watch` | From now on, sends this connection `done ID X,Y,Z` or `canceled ID` as each move ends | |
| `outcome ID` | Says what became of a move | one of those reports, or `pending ID` |

The state is `unhomed`, `homing`, `idle`, `moving`, `pausing`, `paused`, `stopping` or `stopped`. The
position is `unknown` until homing ends. `ended` is the last move that finished or was canceled, and
`time` is the controller's clock.

A line, jog or arc may end with `from X,Y,Z`, and is then refused unless the queue ends on that step.
Use it if you send moves without waiting for each reply, or share the stage. Otherwise the move after
a refused one starts from a place that you didn't plan for.

| Error | Cause |
|-|-|
| `not-homed`, `stopped` | The stage needs `home` or `resume` first |
| `busy` | `home` with moves in the queue, or `resume` before a stop has ended |
| `out-of-travel`, `crosses-clamp NAME` | Some part of the path isn't allowed |
| `bad-speed` | SPEED isn't from 1 to `--max-speed` |
| `bad-arc` | The ends aren't on one circle around the center |
| `wrong-start` | The queue doesn't end at `from` |
| `queue-full` | 1,000 moves are queued. Send it again when one has ended. |
| `in-the-way` | The new clamp is on the stage, or on a move that hasn't finished |
| `name-taken`, `no-such-clamp`, `too-many-clamps` | Clamps have unique names, and there can be 256 |
| `no-such-move`, `forgotten` | The id was never given out, or isn't among the last 100,000 to end |
| `usage …` | The command is written wrongly |
| `unknown-command`, `line-too-long`, `server-full`, `fell-behind` | These close the connection. The last is for a watcher that's 100,000 reports behind. |

## What's proved

These hold on every machine that the options allow, for the commands as they were parsed.

- **Steps.** A move's path ends on exactly the step that was asked for, and starts on the step where
  the one before it ends. When the queue runs dry, the stage is on the last move's step.
- **Shapes.** On a line or a jog, each axis is always within half a step of the straight way. An arc
  follows the chords that were worked out for that order. That they lie on its circle is only tested.
- **Clamps.** The stage is never in a clamp or outside its travel, and neither is any part of a queued
  path. A clamp stays until it's removed by name, and is then gone. That a clamp that's out of the way
  is accepted is only tested.
- **Refusals.** A refused move changes nothing. A line, jog or arc is refused unless the stage is homed
  and not stopped, the queue has room, and its speed and `from` are right. A line or a jog is then
  accepted if the box between its ends is inside the travel and clear of clamps. That other safe moves
  are accepted, including `home`, is only tested.
- **Homing.** The stage starts unhomed, and only comes to count as homed when it's on the home step
  with nothing queued. Homing goes straight up before it goes sideways, and is refused during a stop.
- **Stopping in time.** The stage can always stop by the end of its queue. Its speed along the path
  keeps to the acceleration limit in every millisecond, including in a pause or a stop.
- **Speed.** It's never faster along a path than the move asked for, or than `--max-speed`, even when
  homing. A line's path is no shorter than the distance between its ends. An arc's length is only tested.
- **Corners and curves.** Each corner between queued moves changes the velocity by no more than
  `--corner-jump`, even at a crawl. Turning on an arc takes no more than 3/5 of `--acceleration`. Both
  go by the headings and the radius that were worked out for those moves, and those are only tested.
- **Pauses.** A pause brakes, skips none of the path and drops no move. A pause or a stop lasts until
  `resume`, which always ends it once the stage is at rest. A stop cancels the queue where the stage
  comes to rest. Otherwise it never stalls.
- **Reports.** Each move that leaves the queue is recorded once, in the order of the ids. It's `done`,
  with its own step, only when all of its path has been traveled, and `canceled` only when a stop has
  brought the stage to rest. Looking a report up, and sending it, are only tested.

The proofs about a line's length, corners and curves allow one part in a million for rounding. None of
this rules out a panic.

## What's only tested, or checked at run time

- Tested from outside, on the default machine, four extreme ones and random ones: the
  stage stays within about a step of the shape that was ordered, and takes no less time than its speed
  calls for. Each refusal has a cause.
- Tested, in whole steps and before rounding: turning and changing speed together keep to the
  acceleration limit, and a run of corners adds no more than one `--corner-jump` to it. The proofs
  take each corner and each arc alone.
- Tested: an arc is refused if its true curve crosses a clamp, even a clamp of one step.
- Tested: that looking ahead wastes no time, and that corners and curves are no slower than they need
  to be.
- Tested: the protocol and each of its errors, watchers, keeping time with the clock, and callers who
  act at once. The scripts in test/ run the built server at its largest sizes, and when it's full.
- Checked at run time, as well as proved: each report is for the move after the last one.
