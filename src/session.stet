// Carries out one caller's commands, and decides which of them wait their turn.
import semaphore
import server/listener
import ./controller { Turns }
import ./held_up { Inbox, Stamp }
import ./jobs { Jobs }
import ./protocol { Command }
import ./refusal { Refusal }
import ./space { Point }
import ./watcher { Watcher }

pub data Session { inbox: Inbox, watcher: Watcher = Watcher() }

// Returns the reply, or fails with a refusal. It only uses the connection to flush it.
pub fn Session.carry_out(
  edit self,
  command: Command,
  edit connection: listener.Connection,
) -> Text {
  stamp = @inbox.stamp
  match command {
    :limits => controller.observe(now => protocol.limits_reply(now.stage.machine))
    :status => controller.observe(now => protocol.status_reply(now))
    :home => {
      id = @in_turn(edit connection, () => held_up.add_moves(stamp, stage => stage.home()))
      protocol.number_reply(id)
    }
    :move(order) => {
      id = @in_turn(edit connection, () => held_up.add_moves(stamp, stage => stage.queue(order)))
      protocol.number_reply(id)
    }
    :pause => {
      controller.change_stage(stage => stage.pause())
      protocol.ok_reply
    }
    :resume => {
      held_up.resume(edit @inbox)
      protocol.ok_reply
    }
    :stop => {
      held_up.stop(edit @inbox)
      protocol.ok_reply
    }
    :cancel(id) => {
      count = @in_turn(edit connection, () => controller.take_back(id))
      protocol.number_reply(count)
    }
    :clamp(clamp) => {
      @slowly_in_turn(edit connection, () => controller.add_clamp(clamp))
      protocol.ok_reply
    }
    :unclamp(name) => {
      @in_turn(edit connection, () => controller.change_stage(stage => stage.remove_clamp(name)))
      protocol.ok_reply
    }
    :clamps => controller.observe(now => protocol.clamps_reply(now.stage.clamps))
    :outcome(id) => protocol.outcome_reply(id, controller.outcome(id))
    :job(name, count) => {
      Jobs.create(name, count)
      protocol.ok_reply
    }
    :add(name, order) => protocol.number_reply(Jobs.add(name, order, controller.machine()))
    :jobs => protocol.jobs_reply(Jobs.list())
    :forget(name) => {
      @in_turn(edit connection, () => Jobs.forget(name))
      protocol.ok_reply
    }
    :check(name, origin) => {
      end = @slowly(edit connection, () => controller.check_job(name, origin))
      protocol.step_reply(end)
    }
    :run(name, from) => {
      (first, last) = @slowly_in_turn(edit connection, () => run_job(name, from, stamp))
      protocol.ids_reply(first, last)
    }
    :watch => {
      @watcher.start()
      protocol.ok_reply
    }
  }
}

// Queues the whole job, and returns its first and last ids.
fn run_job(name: Str, from: Point?, stamp: Stamp) -> (Int, Int) {
  run = controller.prepare_run(name, from)

  // Only a stop can spoil the check during a turn.
  held_up.add_moves(stamp, stage => stage.start_run(run)) else fail Refusal.stopped
}

// A command takes a turn if it changes what a slow check goes by: the queue's end, the clamps or
// the job. So does a stop, but that mustn't wait.
fn Session.in_turn<R: Owned, E>(
  edit self,
  edit connection: listener.Connection,
  work: fn() -> R fails E,
) -> R {
  if Turns.is_idle() {
    semaphore.with_permit(Turns, work)
  } else {
    @slowly_in_turn(edit connection, work)
  }
}

fn Session.slowly_in_turn<R: Owned, E>(
  edit self,
  edit connection: listener.Connection,
  work: fn() -> R fails E,
) -> R {
  @slowly(edit connection, () => semaphore.with_permit(Turns, work))
}

// Does work that may hold up the caller's later lines.
fn Session.slowly<R: Owned, E>(
  edit self,
  edit connection: listener.Connection,
  work: fn() -> R fails E,
) -> R {
  connection.flush()  // Earlier replies mustn't wait for a slow one.
  @inbox.look_during(work)
}
