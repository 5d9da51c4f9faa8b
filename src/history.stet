// How the latest moves ended. Moves end in the order of their ids, so an id finds its report, and a
// watcher only has to remember the last id that it was sent.
import shared_state { Queue, Visitor }
import ./report { Report }

const max_reports = 100_000

pub type History {
  reports: Queue<Report> = Queue(),
  pub readonly last_ended: Int = 0,  // the id of the newest report
}

pub fn History.new() -> History { History {} }

pub fn History.visit_tables(edit self, edit visitor: Visitor) { @reports.visit(edit visitor) }

pub fn History.record(edit self, report: Report) {
  // The second line makes each caller prove this. That proof leans on `Controller`'s claim, which
  // code in its module can go around, and a gap would give moves the wrong reports. So the first
  // line asks for a check at run time too.
  require report.id() == @last_ended + 1
  proved require report.id() == @last_ended + 1

  @reports.push_back(report)
  @last_ended += 1
  if @reports.size() > max_reports { @reports.pop_front() }
}

// Returns none if the move hasn't ended, or ended too long ago.
pub fn History.find(self, id: Int) -> Report? {
  if not (1 <= id <= @last_ended) { return none }
  @reports.get(@reports.size() - 1 - (@last_ended - id))
}

// Returns the next `limit` reports after the move `id`, or none if they've been forgotten.
pub fn History.after(self, id: Int, limit: Int) -> List<Report>? {
  var reports = List<Report>()
  for next in id + 1..=min(id + limit, @last_ended) { reports.push(try @find(next)) }
  reports
}
