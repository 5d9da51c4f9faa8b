// Why a command was refused. README.md gives the cause of each.
pub type Refusal =
  | not_homed
  | busy
  | stopped
  | bad_speed
  | bad_arc
  | wrong_start
  | out_of_travel
  | crosses_clamp(name: Text)
  | queue_full
  | name_taken
  | too_many_clamps
  | in_the_way
  | no_such_clamp
  | too_many_jobs
  | no_such_job
  | job_full
  | incomplete
  | no_such_move
  | forgotten
  | too_late
  | in_move(number: Int, Refusal)  // One of a job's moves isn't allowed.
