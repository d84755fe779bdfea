// The hint that the page shows above the tools.
import ../report { Report }
import ../world { World, heap_by_hand }

test "the hint only warns of loose straw while there's some to lose" {
  var world = World()
  world.apply(:new_bale)
  world.apply(:choose(:dance))
  expect Report(world).hint.starts_with("Drag to lead the bear")

  heap_by_hand(edit world, 9)
  world.apply(:choose(:dance))
  expect Report(world).hint == "Nothing is tied on, so the first stamps will shake it all off."
}
