import ./model
import ./parser
import ./sketches { Sketch, keys }

// check_report.tests holds the findings' presses to the same model.
test "closing keys and counts match the model's on random layouts" (seed: u64) {
  set_time_limit(120s)
  sketch = Sketch(seed, has_openers: each(false, true), has_closers: true)
  layout = parser.parse(sketch.text())
  for world in model.worlds_of(sketch) {
    ways = world.ways()
    for row in render(layout, world.values).lines()[2..] {
      cells = row.words().list()
      button = sketch.parts.find_where(part => part.name == cells[0]) else panic("it exists")
      expect cells[1].to_int() == ways.get(button)?.keys.size
      for index, key in keys {
        expect cells[index + 2].strip_prefix("@close:") == world.landing(button, key)
      }
    }
  }
}
