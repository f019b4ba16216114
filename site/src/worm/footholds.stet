// Finds earlier silk to fasten to, among hundreds of thousands of bends.
import ../rules/point { Coordinate, Point, farthest, squared_distance }
import ../rules/thread { Thread }

const cell_size = 900
const cells_across = 2 * farthest / cell_size + 1

// The newest bend in each small cube of space. The first `noted` bends have been filed.
pub type Footholds { newest: Map<Int, Size> = Map(), noted: Size = 0 }

pub fn Footholds.new() -> Footholds { Footholds {} }

pub fn Footholds.catch_up(edit self, thread: Thread) {
  for k in @noted..thread.bends.size { @newest[cell_of(thread.bends[k].at)] = k }
  @noted = thread.bends.size
}

// A bend close to a place. Where there's no silk yet, it's the nearest in the last few loops.
pub fn Footholds.near(self, place: Point, thread: Thread) -> Size {
  if @newest.get(cell_of(place)) is some(bend) { return bend }

  var best: Size = thread.bends.size - 1
  for k in max(best - 42, 0)..best {
    if squared_distance(place, thread.bends[k].at)
        < squared_distance(place, thread.bends[best].at) {
      best = k
    }
  }

  best
}

fn cell_of(place: Point) -> Int {
  (slot(place.z) * cells_across + slot(place.y)) * cells_across + slot(place.x)
}

fn slot(coordinate: Coordinate) -> Int { (coordinate + farthest) / cell_size }
