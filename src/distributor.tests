// Plays steps in a World, which checks each notice (testing/world.tests).
import ./testing/world { Step, World }

test "whatever happens, offices hear only news, and end up with their views" (steps: List<Step>) {
  var world = World.new(max_notices: each(1, 2))
  if each(false, true) { world.give_all_periods(from: 2) }
  for step in steps { world.step(step) }
  world.catch_up()

  // After a restart nothing is set aside, so each office has to end up with all of its view.
  world.step(:restart)
  world.catch_up()
}
