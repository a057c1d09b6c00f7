// Times are drawn on both sides of the edges between blocks.
type Edge = Int where -2 <= it <= 2
type Nudge = Int where -1 <= it <= 1
data Near { edge: Edge, nudge: Nudge }

fn Near.time(self) -> Second { @edge * block_size + @nudge }

test "a total is the sum of the units in its period" (
  added: List<(Near, u8)>,
  from: Near,
  to: Near,
) {
  var timeline = Timeline.new()
  for (near, units) in added { timeline.add(near.time(), units) }

  expect timeline.total(Period { start: from.time(), end: to.time() })
    == added.sum(((near, units)) => if from.time() <= near.time() < to.time() {
      Int(units)
    } else {
      0
    })

  for (near, units) in added { timeline.add(near.time(), -Int(units)) }
  expect timeline.is_empty()
}
