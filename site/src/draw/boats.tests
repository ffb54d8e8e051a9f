import shading { Vec2 }
import ../helpers { window }
import ../show { Show }

fn places(show: Show) -> List<Vec2> {
  var sketch = Sketch()
  sketch_boats(edit sketch, show.watched)
  sketch.shapes.map(shape => shape.at)
}

test "the boats sail as far across the end of the first hour as in the next two seconds" {
  var show = Show(1, window)
  show.obey(:set_pace(:paused))
  show.advance(3_599_000, window)
  before = places(show)
  show.advance(2000, window)
  after = places(show)
  show.advance(2000, window)
  for k, later in places(show) {
    if (later.x - plan.center.x).abs() > 500 { continue }
    expect later.x - after[k].x > 2.9
    expect ((after[k].x - before[k].x) - (later.x - after[k].x)).abs() < 0.05
  }
}
