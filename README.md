# Three axis motion stage

This is a motion controller for a simulated stage, which is the table that motors slide along three axes
in an engraver or an inspection machine. Your program calls it over TCP to home the stage, queue lines and
arcs, and poll its position. It can also store a whole job, check it, and run it anywhere on the table.

The controller looks ahead through its queue, so it carries speed through corners and always has room to
stop. It refuses any path that would leave the travel or cross a box that you've marked as a clamp.

## Starting the server

    stet build
    tmp/main --listen 127.0.0.1:9000

There's no sign-in, so listen only where you trust every caller. Nothing is saved: after a restart,
mark the clamps, store the jobs and home again. From SIGTERM or SIGINT on, the stage moves no further and
accepts no moves, though the server may take up to 4 seconds to exit.

| Option | Default | Meaning |
|-|-|-|
| `--travel X,Y,Z` | 300000,200000,50000 | Each axis runs from 0 to this many steps. Z points up. |
| `--max-speed N` | 100000 | In steps a second, along the path |
| `--acceleration N` | 500000 | In steps a second squared, for changing speed and turning together |
| `--corner-jump N` | 5000 | How much a corner may change the velocity at once, in steps a second |
| `--start X,Y,Z` | the middle | Where the table is before it's homed |

## Running your first job

Start a fresh server as above, and connect with a program such as `nc 127.0.0.1 9000`. Type what follows
each `>`. The other lines come from the server.

First ask to be told as each move ends, mark a clamp, and home the stage. `ok 1` only says that move 1 was
accepted. **Wait for the report `done 1`,** which takes about 4 seconds, since moves are refused until then.

    > watch
    ok
    > clamp vise 40000,0,0 60000,30000,20000
    ok
    > home
    ok 1
    done 1 0,0,50000

Next go to where the job will start, at 80,000 steps a second. **Wait for `done 2`,** so that it doesn't
come among the later replies.

    > line 8000,10000,5000 80000
    ok 2
    done 2 8000,10000,5000

Store a job of three moves, which plunges, cuts half a circle and lifts. Nothing moves yet.

    > job notch 3
    ok
    > add notch jog 0,0,-1000 20000
    ok 1
    > add notch arc ccw 0,10000,-1000 0,5000 50000
    ok 2
    > add notch jog 0,0,1000 20000
    ok 3

You can check a job at any place on the table. This one would hit the vise if it began at X = 38,000, but
it's clear where the stage is now. Run it there, as moves 3 to 5, and **wait for `done 5`,** which ends it.

    > check notch 38000,10000,5000
    error crosses-clamp vise move 2
    > check notch 8000,10000,5000
    ok 8000,20000,5000
    > run notch from 8000,10000,5000
    ok 3 5
    done 3 8000,10000,4000
    done 4 8000,20000,4000
    done 5 8000,20000,5000

## Mistakes that can spoil a cut

- Read your replies before you close a connection, or its last lines may never be carried out.
- If sending a job is cut off, `forget` it before you send it again. Otherwise it may fill up with
  repeated moves, and run garbled.
- Send an arc of under two steps as a line. Its ends may round to the same step, which means a full turn.

## The protocol

Each command is a line, and gets one line back that begins with `ok` or `error`. Coordinates are whole
steps, and SPEED is in steps a second. All callers share one stage and one queue.

| Command | What it does | After `ok` |
|-|-|-|
| `home` | Lifts Z to the top, and then goes to X = 0, Y = 0 | the move's id |
| `line X,Y,Z SPEED` | Queues a line to that step | the move's id |
| `jog DX,DY,DZ SPEED` | Queues a line relative to where the queue ends | the move's id |
| `arc cw\|ccw X,Y,Z CX,CY SPEED` | Queues an arc around CX,CY, as seen from above. It's a helix if Z changes, and a full turn if X and Y don't. | the move's id |
| `pause` | Brakes along the path, and keeps the queue | |
| `stop` | Brakes along the path, cancels what's left, and refuses moves until `resume` | |
| `resume` | Ends a pause or a stop | |
| `cancel ID` | Takes back that move and all that are queued after it | how many it took back |
| `clamp NAME X,Y,Z X,Y,Z` | Marks a clamp by two opposite corners | |
| `unclamp NAME` | Removes a clamp | |
| `clamps` | Lists the clamps | `NAME=X,Y,Z:X,Y,Z` for each |
| `status` | Polls the stage | `state=moving position=X,Y,Z speed=N queued=N ended=ID time=MS` |
| `limits` | Describes the machine | `travel=X,Y,Z max-speed=N acceleration=N corner-jump=N` |
| `watch` | From now on, sends this connection `done ID X,Y,Z` or `canceled ID` as each move ends | |
| `outcome ID` | Says what became of a move | one of those reports, or `pending ID` |
| `job NAME COUNT` | Makes an empty job for COUNT moves, from 1 to 50,000 | |
| `add NAME MOVE` | Appends a `line`, `jog` or `arc` to a job | its number, from 1 |
| `jobs` | Lists the jobs, oldest first | `NAME=HELD/COUNT` for each |
| `forget NAME` | Removes a job. Runs that were accepted carry on. | |
| `check NAME X,Y,Z` | Tries a job with its 0,0,0 on that step, in any state, and changes nothing | where it would end |
| `run NAME [from X,Y,Z]` | Queues all of a job or none, with its 0,0,0 where the queue ends | the first and last ids |

The state is `unhomed`, `homing`, `idle`, `moving`, `pausing`, `paused`, `stopping` or `stopped`. The
position is `unknown` until homing ends. `ended` is the last move that finished or was canceled, and
`time` is the controller's clock.

A line, jog or arc may end with `from X,Y,Z`, and is then refused unless the queue ends on that step.
Use it if you send moves without waiting for each reply, or share the stage. Otherwise the move after
a refused one starts from a place that you didn't plan for.

| Error | Cause |
|-|-|
| `not-homed` | The stage needs `home` first |
| `stopped` | The stage needs `resume` first, a stop came while the command was held up, or the server is shutting down |
| `busy` | `home` with moves in the queue, or `resume` before a stop has ended |
| `out-of-travel`, `crosses-clamp NAME` | Some part of the path isn't allowed |
| `bad-speed` | SPEED isn't from 1 to `--max-speed` |
| `bad-arc` | The ends aren't on one circle around the center |
| `wrong-start` | The queue doesn't end at `from` |
| `queue-full` | 1,000 or more moves are pending, or a run would make it over 50,000. Send it again when some have ended. |
| `in-the-way` | The new clamp is on the stage, or on a move that hasn't finished |
| `name-taken`, `no-such-clamp`, `too-many-clamps` | Clamps have unique names, and there can be 256 |
| `name-taken`, `no-such-job`, `too-many-jobs` | Jobs have unique names, and there can be 16 |
| `job-full`, `incomplete` | A job takes just COUNT moves, and can't be checked or run with fewer |
| `out-of-travel move N`, `crosses-clamp NAME move N` | The first of a job's moves that isn't allowed |
| `too-late` | The move has begun, ended or been taken back, or the stage is too fast to stop short of it |
| `no-such-move`, `forgotten` | The id was never given out, or isn't among the last 100,000 to end |
| `usage …` | The command is written wrongly |
| `unknown-command`, `line-too-long`, `server-full`, `fell-behind` | These close the connection. The last is for a watcher that's 100,000 reports behind. |

## Jobs

A job starts at its own 0,0,0, and all of its coordinates are measured from there, including centers
and `from`. All callers share the jobs.

Each move gets the verdict that it would get if it were sent singly. Once a run is accepted, its moves
are ordinary moves, with nobody else's among them.

A large job takes a while to check: about 3 seconds for 50,000 circles of radius 90,000, and two
minutes for 50,000 of the largest with 250 clamps just inside them. `pause`, `stop` and `status` don't
wait for that.

While a `run` or a `clamp` is being checked, other callers' moves, `home`, `run`, `cancel`, `clamp`,
`unclamp` and `forget` wait their turn. Each connection is answered in order, so a `stop` that's sent
behind one of those waits too. Keep a spare connection for `stop`. Silence between lines never closes it,
even if it has sent nothing yet and the server is full. Don't `watch` on it unless you read the reports,
since a connection that can't be written to isn't read either, and is closed after a minute.

## Stops and held-up commands

A command is *held up* while it's being checked, waits its turn, or waits behind such a command on its
own connection. These change nothing and get `error stopped`, unless they have another cause for refusal:

- A `line`, `jog`, `arc`, `home`, `run` or `resume` that's held up when another caller's `stop` comes.
  That's so even if the stage has been resumed since, or the stop canceled nothing.
- A held-up move, `home` or `run` that arrived during a stop, unless its own caller's `resume` came ahead
  of it and ended that stop.

Where the server can't tell which came first, it refuses. So if a connection has lines that the server
hasn't read when a stop begins or ends, what it sends behind them may be refused too. Once you've read
all of your replies, and the `stop` or `resume` has been answered, what you send next counts as new.

Lines that haven't reached the server aren't covered. They may be on their way, on a connection that it
hasn't accepted yet, or held back because its buffers are full. If they come after a `resume`, they're
new commands, so use `from`.

## Taking moves back

`cancel` drops the end of the queue, whoever sent it, and lets the rest finish. It works while the stage
is moving or paused, but not during a stop. The queue then ends where the first move that was taken
back would have started, and new moves go on from there with new ids.

A move that was taken back is reported as `canceled` once the moves before it have ended. Until then
it's `pending`, and counts in `queued` and toward `queue-full`. A stage whose `home` is taken back
isn't homed.

A moving stage needs room to brake: 12,450 steps at the default top speed. It's `too-late` for a move
that starts within that distance, even though it hasn't begun. Try a later id.

## What's proved, and what's only tested

In short, it's proved that the stage lands on its exact steps, stays out of the clamps, always has room to
stop, and reports each move once. The geometry of arcs and corners is only tested, and so is the server
around the stage. `stet prove` checks the proofs, and `stet test --scripts` runs the tests.

The proofs hold on every machine that the options allow. They're about what the stage does when a command
reaches it, which may be long after it was sent. None of them rules out a panic, which is an internal error
that ends a connection or the server.

### Where the stage goes

These are proved:

- Each move starts on the step where the one before it ends, and ends on exactly the step that was asked
  for. When the queue runs dry, the stage is on the last move's step.
- The stage is never in a clamp or outside its travel, and neither is any part of a queued path. A clamp
  stays until it's removed by name, and is then gone.
- On a line or a jog, each axis stays within half a step of the straight way. On an arc, the stage follows
  the short straight pieces that were worked out for it.
- The stage starts unhomed, and only comes to count as homed on the home step with nothing queued. Homing
  goes straight up before it goes sideways.

It's only tested that an arc's pieces keep the stage within about a step of the true curve, and that an
arc is refused if that curve crosses even the smallest clamp.

### How fast it goes

These are proved, allowing one part in a million for rounding in lengths, corners and curves:

- The stage can always stop by the end of its queue. Its speed along the path keeps to the acceleration
  limit in every millisecond, including in a pause or a stop.
- It's never faster along a path than the move asked for, or than `--max-speed`.
- Each corner changes the velocity by no more than `--corner-jump`, and turning on an arc takes no more
  than 3/5 of `--acceleration`.
- Unless it's paused or stopped, a stage with moves to make never stands still.

Those proofs go by each move's directions, and each arc's length and radius. Working those out is only
tested. It's also only tested that turning, changing speed and a run of corners together stay within the
acceleration limit plus one jump, and that the stage goes as fast as its limits allow.

### What it accepts

These are proved:

- A refused move, `add`, `run` or `cancel` changes nothing.
- A line, jog or arc is refused unless the stage is homed and not stopped, the queue has room, and its
  speed and `from` are right. A line or a jog is then accepted if the box between its ends is inside the
  travel and clear of clamps. A `home` is refused during a stop.
- A run is refused unless, when its check ends, the stage is homed, isn't stopped and has room for it all.
- An accepted run queues all of its job's moves with consecutive ids. Each has its stored shape, is no
  faster than its stored speed, and ends on its stored step, measured from where the queue ended. The other
  proofs cover these moves too, whatever other callers did during the check.

It's only tested that other safe moves, jobs and clamps are accepted, and that each refusal names the right
cause. So is the verdict of `check`, and that a job gets the same verdicts and makes the same motion as its
moves would singly.

### Pauses, stops and taking back

These are proved:

- A pause brakes, skips none of the path and drops no move. A stop brakes, and cancels the queue where the
  stage comes to rest.
- Each lasts until `resume`, which always ends a pause, and ends a stop once the queue has been canceled.
  The stage counts every stop, and every `resume` that ends one.
- A `cancel` is accepted just when the stage isn't stopped, the move hasn't begun or been taken back
  already, and braking at once would keep the stage out of it.
- The stage travels no part of what was taken back, and the earlier moves stay as they were. A stage whose
  `home` is taken back isn't homed.
- Once the controller has noted a shutdown, keeping time doesn't move the stage.

It's only tested that held-up commands are refused as described above, that a shutdown is noted at its
signal and refuses moves, and that `cancel` counts a `home` as one move.

### Reports

These are proved:

- The stage makes one report for each move, in the order of the ids, as soon as that move and those before
  it have ended. The order is also checked at run time.
- A move is `done`, with its own step, only when all of its path has been traveled. It's `canceled` only if
  it was taken back, or a stop has brought the stage to rest.

Storing the reports, and getting them to watchers and to `outcome`, are only tested.

### The server

Reading a command, making it wait its turn, passing it to the stage, answering it and keeping time with
the clock are only tested.

- On a simulated network and clock, the tests try the protocol and its errors, callers who act at once,
  random commands around stops and shutdowns, and a year of silence on a spare connection.
- On the built server, the scripts in test/ try the example above, jobs of 50,000 moves, real checks and
  signals, and a full server. They require `pause`, `stop` and `status` to be answered within 200 ms during
  a check, and 50,000 circles of radius 90,000 to fit in 500 MB.
- Measured by hand, the server takes 230 MB with 16 full jobs stored and 50,000 of the largest circles
  running.
