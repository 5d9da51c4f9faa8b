// How a move ended.
import ./space { Point }

pub type Report = done(id: Int, at: Point) | canceled(id: Int)

pub fn Report.id(self) -> Int {
  match self {
    :done(id, _) | :canceled(id) => id
  }
}
