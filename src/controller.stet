// The one stage that all callers share, kept in step with the clock.
import cores
import semaphore { Semaphore }
import shared_state { SharedState, Tx, Visitor }
import tasks
import server/listener
import ./clearance { Clamp }
import ./history { History }
import ./jobs { Jobs }
import ./machine { Machine }
import ./refusal { Refusal }
import ./report { Report }
import ./space { Point }
import ./stage { Run, Stage, Tally }

// How often a moving stage is brought up to date, if no caller does that sooner.
const update_interval = 5ms
const stage_changed = tasks.Notify.new()
pub const news = tasks.Notify.new()  // A move has ended, or the stage's tally has changed.

pub shared port Shared = SharedState<Controller>

// Commands that could spoil a slow check take turns with it. This has one permit.
pub shared port Turns = Semaphore

// Each change copies the stage, which is quick since its queue is frozen.
pub type Controller {
  pub readonly stage: Stage,
  pub readonly history: History = History(),
  pub readonly ticks: Int = 0,  // milliseconds since `started`
  started: MonotonicTime,
  is_shut_down: Bool = false,  // The server may last some seconds longer than its stage.
}
  // No move leaves the queue without its report being recorded.
  claim @history.last_ended == @stage.last_ended()

  // Once it knows of a shutdown, the stage moves no further.
  claim every method {
    if old @is_shut_down {
      @is_shut_down and @stage.planner.position() == old @stage.planner.position()
    }
  }

fn Controller.visit_tables(edit self, edit visitor: Visitor) { @history.visit_tables(edit visitor) }

pub fn new(take stage: Stage) -> SharedState<Controller> {
  proved require stage.last_ended() == 0

  shared_state.new(Controller { stage, started: Clock.monotonic() }, Controller.visit_tables)
}

// Runs every tick that's due, so a busy server makes the same motion as a quiet one.
fn Controller.catch_up(edit self, edit tx: Tx) {
  due = (Clock.monotonic() - @started).ms()
  ended_before = @history.last_ended
  while @ticks < due and not @is_shut_down and not @stage.is_at_rest() {
    @ticks += 1
    for report in @stage.tick() { @history.record(report) }
  }

  @ticks = due
  if @history.last_ended > ended_before { tx.wake_all(news) }
}

// Brings the controller up to date, and then changes it. Every change goes through here.
fn change<R: Owned, E>(apply: pure fn(edit Controller, edit Tx) -> R fails E uses nothing) -> R {
  has_had_signal = listener.is_stopping()
  shared_state.change(Shared, (controller, tx) => {
    if has_had_signal { controller.is_shut_down = true }
    controller.catch_up(edit tx)
    apply(edit controller, edit tx)
  })
}

// Reads the controller as it is now.
pub fn observe<R: Owned>(look: pure fn(Controller) -> R uses nothing) -> R {
  change((controller, _) => look(controller))
}

// Changes the stage as it is now, or changes nothing if `apply` fails. It's for a change that
// leaves the queue alone: the two functions below add moves and take them back.
pub fn change_stage<R: Owned>(apply: pure fn(edit Stage) -> R fails Refusal uses nothing) -> R {
  change((controller, tx) => {
    tx.wake_all(stage_changed)
    apply(edit controller.stage)
  })
}

// No move is accepted during a shutdown. That comes last, so any other refusal is given first.
pub fn add_moves_unless_shut_down<R: Owned>(
  add: pure fn(edit Stage) -> R fails Refusal uses nothing,
) -> R {
  change((controller, tx) => {
    tx.wake_all(stage_changed)
    answer = add(edit controller.stage)
    if controller.is_shut_down { fail Refusal.stopped }
    answer
  })
}

// Takes back the move `id` and all later ones, and returns how many that was. Call it in a turn.
// It can't use `change_stage`, since it may end moves, whose reports have to go in the history.
pub fn take_back(id: Int) -> Int {
  change((controller, tx) => controller.take_back(id, edit tx))
}

fn Controller.take_back(edit self, id: Int, edit tx: Tx) -> Int {
  (count, reports) = @stage.take_back(id)
  for report in reports { @history.record(report) }
  if not reports.is_empty() { tx.wake_all(news) }
  count
}

// Returns how the move ended, or none if it's still pending.
pub fn outcome(id: Int) -> Report? {
  (last_id, ended, report) =
    observe(now => (now.stage.last_id, now.history.last_ended, now.history.find(id)))

  if not (1 <= id <= last_id) { fail Refusal.no_such_move }
  if id <= ended and report is none { fail Refusal.forgotten }
  report
}

// Returns where the job would end. It copies just what it needs, since a queue can be large.
pub fn check_job(name: Str, origin: Point) -> Point {
  job = Jobs.find(name)
  (limits, clamps) = observe(now => (now.stage.machine, now.stage.clamps))
  compute(() => stage.check_job(job, origin, limits, clamps))
}

// Checks the job from where the queue ends. Call it in a turn, and start the run in the same one.
pub fn prepare_run(name: Str, from: Point?) -> Run {
  job = Jobs.find(name)
  before = observe(now => now.stage)
  compute(() => before.prepare_run(job, from))
}

// Checks the clamp against the queue a little at a time, and adds it. Call it in a turn.
pub fn add_clamp(clamp: Clamp) {
  while not change_stage(stage => stage.survey_for_clamp(clamp.region)) {
    if not tasks.yield_now() or listener.is_draining() { fail tasks.CancelReason.shutdown }
  }

  change_stage(stage => stage.add_clamp(clamp))
}

// Does slow work on another thread. A shutdown abandons it, so that the server can exit.
fn compute<R: Copy + Owned>(work: pure fn() -> R fails Refusal uses nothing) -> R {
  tasks.cancel_when(
    () => cores.compute(work),
    () => while not listener.is_draining() and tasks.sleep(update_interval) is :woke {},
  ) else fail tasks.CancelReason.shutdown
}

pub fn machine() -> Machine {
  shared_state.read(Shared, controller => controller.stage.machine)
}

pub fn tally() -> Tally {
  shared_state.read(Shared, controller => controller.stage.tally)
}

pub fn last_ended() -> Int {
  shared_state.read(Shared, controller => controller.history.last_ended)
}

pub fn reports_after(id: Int, limit: Int) -> List<Report>? {
  shared_state.read(Shared, controller => controller.history.after(id, limit))
}

// The server's background work. It sleeps while the stage is at rest.
pub fn keep_time() {
  while stage_changed.wait_until(forever, is_moving) and tasks.sleep(update_interval) is :woke {
    change((_, _) => {})
  }
}

fn is_moving() -> Bool {
  shared_state.read(Shared, controller => not controller.stage.is_at_rest())
}
