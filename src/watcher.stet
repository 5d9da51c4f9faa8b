// Keeps track of which reports one caller is due.
import ./controller
import ./report { Report }

const max_reports_per_send = 256

// Once its caller has sent `watch`, it's due the reports whose ids come after `last_sent`.
pub type Watcher { last_sent: Int? = none }

pub fn Watcher.new() -> Watcher { Watcher {} }

// A caller that's already watching keeps its place.
pub fn Watcher.start(edit self) {
  if @last_sent is none {
    @last_sent = controller.observe(now => now.history.last_ended)
  }
}

pub fn Watcher.has_news(self) -> Bool { @last_sent is some(id) and id < controller.last_ended() }

// Returns the next reports that the caller is due, or none if it has fallen too far behind.
pub fn Watcher.take_news(edit self) -> List<Report>? {
  id = @last_sent else return List<Report>()
  reports = try controller.reports_after(id, max_reports_per_send)
  if reports.last() is some(report) { @last_sent = report.id() }
  reports
}
