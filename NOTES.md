# Notes

## Rules that must always hold
1. A finished move lands on exactly the step that I asked for, however many came before it, and whatever I took back behind it. For a job's move, that's its stored step plus the job's origin.
2. The stage never enters a clamp or leaves its travel. A move that would is refused before it starts, whatever other callers did while it was being checked.
3. The stage always has room to stop, and never goes faster than I asked or than its motors can. However I cut a path into moves, its velocity changes by no more than the acceleration limit allows in that time, plus one corner's jump. That's so for a job of any length, and even if I stop sending moves, take some back, or pause.
4. A pause loses nothing: the stage stays on its path, and finishes the same moves when I resume.
5. Every move that was accepted, singly or in a job, is reported once, in order.
6. No move is accepted until the stage has been homed.
7. A refused move, `run` or `cancel` changes nothing, so a job is accepted whole or not at all.
8. The stage travels no part of a move that I took back.
9. However long a cut takes, a `stop` on my spare connection works. Even while a job is being checked, or a new clamp is being checked against one, other callers' `pause`, `stop` and `status` are answered within 200 ms.
10. After my `stop`, nothing that the server already had from another caller sets the stage moving.
11. Once a shutdown begins, the stage doesn't move.
12. The largest job, stored and running, fits in 500 MB.

## Other rules that a user would notice

### Motion
- A step is the same length on all three axes. The defaults suit steps of one micrometer.
- By default, a right angle changes the velocity by 5,000 steps a second, which is 3,500 on each axis.
- Speeding up and braking use 4/5 of `--acceleration`, even on a line, and turning uses 3/5. A tight arc, or a curve made of short moves, runs slower than was asked for. An arc and the corners at its ends share that 3/5. An arc that would turn a long way in one millisecond is slowed further, so that it never covers its diameter in that time.
- `--acceleration` can be at most 500 times `--corner-jump`, and an axis at most 2,000,000 steps long.
- A crawl is the speed that one millisecond of braking can stop: 400 steps a second by default, and 80,000 at the highest acceleration. The stage may take any corner at a crawl.
- A move that goes nowhere is accepted and reported in its turn, and the stage slows to a crawl for it.
- When the stage carries speed into the next move, it passes through a move's last step between two milliseconds, so a poll may never show that step.
- An arc's two radii may differ by up to 3 steps, and neither may be 0. That lowers the speed that its curve allows, by under 1% on an arc of 300 steps or more, and by a quarter at most. Two different ends on one spoke from the center are refused, since they could mean no turn or a whole one.
- Homing runs at half of `--max-speed`, and is checked against the clamps from where the simulated table really is. A stage whose homing is stopped or taken back isn't homed, even if it was before. A `home` has begun once its lift has.
- Moves can be queued during a pause.

### Clamps and jobs
- The tool is a point, so a clamp's box has to include any allowance for the tool's size. A path that comes within half a step of the box crosses it, give or take a sixth of a step for an arc. The box may reach outside the travel.
- A new clamp is checked against the whole of the move that's under way, including the part that's done, so it's refused behind a paused tool.
- A clamp's or a job's name is up to 64 ASCII letters, digits, `-` and `_`. A job and a clamp may have the same name.
- `check` goes by the job and the clamps as they were when it began.
- A job's arc that ends within ±10,000,000 is stored however far it bulges, and `check` and `run` refuse it. They also refuse one whose center lands beyond ±10,000,000 as `out-of-travel`, even if its curve is inside the travel.

### Stops and held-up commands
- A `stop` that's itself held up, behind its own connection's commands, counts from when it's carried out. So a `run` whose check ends first is accepted, and moves until that `stop` cancels it.
- A stop refuses every move, `home`, `run` and `resume` that had arrived from another caller and not yet been carried out, even if nothing slow held it up, as in the middle of a burst.
- A held-up `resume` that finds its stop already ended by another caller gets `ok`, but the moves that arrived with it are still refused.
- A move that's sent behind its caller's own `stop` counts as arriving during that stop.
- A `run` that a stop got in the way of is still checked to the end, since it may have another cause for refusal.
- A move that ends while the stage is braking for a stop is reported as done.
- A `cancel` that has waited goes by the queue as it is when its turn comes. It takes back the run that it waited for too, and may be `too-late` by then.

### Connections and shutdowns
- A coordinate beyond ±10,000,000 is a usage error. A line can have 1,024 bytes, and a blank one gets no reply.
- A caller that's silent for a minute partway through a line is disconnected.
- Moves carry on if the caller who sent them disconnects. A `run` goes ahead even if its caller leaves during the check, so sending it again queues a second copy.
- A watcher that closes its sending side is disconnected, and gets no more reports.
- A watcher gets no reports while it waits for a reply of its own, such as to a slow `check`. They follow the reply.
- A shutdown ends the simulated stage at once, even at full speed, and its unfinished moves aren't reported. Until the server exits, `status` shows the position and speed that it ended with.
- During a shutdown, a move or a `home` that has another cause for refusal gets that one, and not `stopped`. A `run`, a `check` or a slow `clamp` may get no reply, and its connection is then closed.
- After a restart, ids begin at 1 again.
