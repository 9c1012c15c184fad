// Plans many panels that have few items and many rows, and prints how long that took.
import knitpack { Writer }
import knitpack/garment { Panel, Shaping, YarnChange }
import knitpack/knitting

const garment_count = 20_000

fn main() {
  panels: List<Panel> = [
    Panel {
      name: "",
      instructions: [
        :yarn_change(YarnChange { row: 0, carrier: 1, yarn: "" }),
        :shaping(Shaping { row: 0, left: 2, right: 2, note: "" }),
        :shaping(Shaping { row: 65_535, left: -2, right: -2, note: "" }),
      ],
    },
  ]

  var writer = Writer()
  for _ in 0..garment_count { garment.write(edit writer, "", panels) }
  bytes = writer.finish()

  start = Clock.monotonic()
  var planned = 0
  for each_garment in garment.read(bytes) {
    for panel in each_garment.panels() {
      plan = knitting.plan(panel, 100)
      measures = (plan.row_count, plan.stitch_count, plan.leftmost_needle, plan.rightmost_needle)
      if measures != (65_535, 262_140, -2, 1) { panic("a plan's measures are {measures}") }
      planned += 1
    }
  }

  elapsed = Clock.monotonic() - start
  Console.print("{planned} tall panels: {elapsed}")
  if planned != garment_count { panic("each garment should have one panel") }
  if elapsed > 500ms { panic("planning should take well under a second") }
}
