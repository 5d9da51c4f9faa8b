# Notes

## Open questions about the spec
- **Is a corner within the acceleration limit?** No stage can pass exactly through a corner at speed with a finite acceleration, and the spec asks for both the speed and the exact step. So a corner may change the velocity at once, by no more than `--corner-jump`, as a stepper motor allows. The acceleration limit covers everything else.
- **How large is a step?** Callers work in whole steps, and a step is the same length on all three axes. The defaults suit steps of one micrometer.
- **Who may drive the stage?** The spec has no sign-in, so anyone who can reach the port may.
- **Should clamps outlive a restart?** Nothing is saved. A restarted stage isn't homed and has no clamps.

## Rules that must always hold
1. A finished move lands on exactly the step that I asked for, however many came before it.
2. The stage never enters a clamp or leaves its travel. A move that would is refused before it starts, and changes nothing.
3. The stage always has room to stop. It keeps to its acceleration limit even if I stop sending moves, or pause.
4. The stage never goes faster than I asked, or takes a corner or a curve faster than its motors can.
5. A pause loses nothing: the stage stays on its path, and finishes the same moves when I resume.
6. Every move that was accepted is reported once, in order.
7. No move is accepted until the stage has been homed.
