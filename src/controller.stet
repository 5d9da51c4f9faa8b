// The one stage that all callers share, kept in step with the clock.
import shared_state { SharedState }
import tasks
import ./stage { Refusal, Stage }

// How often a moving stage is brought up to date, if no caller does that sooner.
const update_interval = 5ms
const stage_changed = tasks.Notify.new()

pub shared port Shared = SharedState<Controller>

pub type Controller {
  pub readonly stage: Stage,
  pub readonly ticks: Int = 0,  // milliseconds since `started`
  started: MonotonicTime,
}

pub fn new(take stage: Stage) -> SharedState<Controller> {
  shared_state.new(Controller { stage, started: Clock.monotonic() })
}

// Runs every tick that's due, so a busy server makes the same motion as a quiet one.
fn Controller.catch_up(edit self) {
  due = (Clock.monotonic() - @started).ms()
  while @ticks < due and not @stage.is_at_rest() {
    @ticks += 1
    _ = @stage.tick()
  }

  @ticks = due
}

// Reads the controller as it is now.
pub fn observe<R: Owned>(look: pure fn(Controller) -> R uses nothing) -> R {
  shared_state.change(Shared, (controller, _) => {
    controller.catch_up()
    look(controller)
  })
}

// Changes the stage as it is now.
pub fn command<R: Owned>(apply: pure fn(edit Stage) -> R fails Refusal uses nothing) -> R {
  shared_state.change(Shared, (controller, tx) => {
    controller.catch_up()
    tx.wake_all(stage_changed)
    apply(edit controller.stage)
  })
}

// The server's background work. It sleeps while the stage is at rest.
pub fn keep_time() {
  while stage_changed.wait_until(forever, is_moving) and tasks.sleep(update_interval) is :woke {
    shared_state.change(Shared, (controller, _) => controller.catch_up())
  }
}

fn is_moving() -> Bool {
  shared_state.read(Shared, controller => not controller.stage.is_at_rest())
}
