import liveness { Builder, Members, Slot, analyze, entry_block }

test "a caller can ask what's live at the entry, with no other module" {
  var builder = Builder()
  color = builder.variable("color")
  start = builder.block("start")
  screen: Slot = 0
  builder.add(start, :output(screen, color))
  builder.set_exit(start, :finish)

  shader = builder.build()
  analysis = analyze(shader)
  var preset: Members = analysis.live_in(entry_block).members()
  expect preset.next() == Int(color) and preset.next() is none
}
