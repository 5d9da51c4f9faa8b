// Places on the stage, in whole motor steps. Z points up, away from the table.

pub const max_coordinate = 10_000_000

pub type Coordinate = Int where -max_coordinate <= it <= max_coordinate
pub data Point { x: Coordinate, y: Coordinate, z: Coordinate }

pub fn read_coordinate(text: Str) -> Coordinate? { Coordinate.of(try text.to_int()) }

pub Point is Shown {
  fn text(self) -> Text { "{@x},{@y},{@z}" }
}

pub Point is FromText {
  misfit = "must be X,Y,Z in steps"

  fn read(text: Str) -> Point? {
    [x, y, z] = text.split(',').list() else return none
    Point { x: try read_coordinate(x), y: try read_coordinate(y), z: try read_coordinate(z) }
  }
}
