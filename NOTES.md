# Notes

## Open questions about the spec
- **Is a corner within the acceleration limit?** No stage can pass exactly through a corner at speed with a finite acceleration, and the spec asks for both the speed and the exact step. So a corner may change the velocity at once, by no more than `--corner-jump`, as a stepper motor allows. The acceleration limit covers everything else. By default a right angle changes the velocity by 3,500 steps a second at once, which is 7 milliseconds' worth of the limit. The alternatives are to stop at every corner, or to round it off and miss its step.
- **How large is a step?** Callers work in whole steps, and a step is the same length on all three axes. The defaults suit steps of one micrometer.
- **Who may drive the stage?** The spec has no sign-in, so anyone who can reach the port may.
- **Should clamps outlive a restart?** Nothing is saved. A restarted stage isn't homed and has no clamps, so it accepts a path through a clamp that's still on the table. Its ids begin at 1 again, so an old id may name a new move. The alternative is to save them in a file.
- **Should a shutdown brake first?** The server exits at once, even at full speed, and watchers get no report for the moves that were left. The alternative is to act as `stop` does, and exit once the stage is at rest, which can take minutes at a low acceleration.
- **May a clamp go where a move has already been?** A new clamp is checked against the whole of the move that's under way, including the part that's done, so it's refused behind a paused tool. The alternative is to check only what's left.

## Rules that must always hold
1. A finished move lands on exactly the step that I asked for, however many came before it.
2. The stage never enters a clamp or leaves its travel. A move that would is refused before it starts, and changes nothing.
3. The stage always has room to stop. It keeps to its acceleration limit even if I stop sending moves, or pause.
4. The stage never goes faster than I asked, or takes a corner or a curve faster than its motors can. However I cut a path into moves, its velocity changes by no more than the acceleration limit allows in that time, plus one corner's jump.
5. A pause loses nothing: the stage stays on its path, and finishes the same moves when I resume.
6. Every move that was accepted is reported once, in order.
7. No move is accepted until the stage has been homed.

## Other rules that a user would notice
- The tool is a point, so a clamp's box has to include any allowance for the tool's size. A path that comes within half a step of the box crosses it, give or take a sixth of a step for an arc.
- A clamp's name is up to 64 ASCII letters, digits, `-` and `_`. Its box may reach outside the travel.
- Speeding up and braking use 4/5 of `--acceleration`, even on a line, and turning uses 3/5. A tight arc, or a curve made of short moves, runs slower than was asked for. An arc and the corners at its ends share that 3/5. An arc that would turn a long way in one millisecond is slowed further, so that it never covers its diameter in that time.
- `--acceleration` can be at most 500 times `--corner-jump`, and an axis at most 2,000,000 steps long.
- A crawl is the speed that one millisecond of braking can stop: 400 steps a second by default, and 80,000 at the highest acceleration. The stage may take any corner at a crawl.
- A move that goes nowhere is accepted and reported in its turn, and the stage slows to a crawl for it.
- When the stage carries speed into the next move, it passes through a move's last step between two milliseconds, so a poll may never show that step.
- An arc's two radii may differ by up to 3 steps, and neither may be 0. That lowers the speed that its curve allows, by under 1% on an arc of 300 steps or more, and by a quarter at most. Two different ends on one spoke from the center are refused, since they could mean no turn or a whole one.
- Homing runs at half of `--max-speed`, and is checked against the clamps from where the simulated table really is. A stage whose homing is canceled isn't homed, even if it was before.
- Moves can be queued during a pause. They carry on if the caller who sent them disconnects.
- A move that ends while the stage is braking for a stop is reported as done.
- A coordinate beyond ±10,000,000 is a usage error. A line can have 1,024 bytes, and a blank one gets no reply.
- A caller that's silent for 10 minutes is disconnected, unless it's watching. So is one that's silent for a minute partway through a line.
- A watcher that closes its sending side is disconnected, and gets no more reports.
