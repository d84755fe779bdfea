// The hint that the page shows above the tools.
import shading { vec2 }
import ../play/hand { Tool }
import ../report { Report }
import ../world {
  World, desktop, heap_by_hand, lead_to, loops, new_bale_on_desktop, press_in_window, run,
  spin_until_bare, spinning, untie_directly,
}
import ../street

test "the hint only warns of loose straw while there's some to lose" {
  var world = World()
  world.apply(:new_bale)
  world.apply(:choose(:dance))
  expect Report(world).hint.starts_with("Drag to lead the bear")

  heap_by_hand(edit world, 9)
  world.apply(:choose(:dance))
  expect Report(world).hint == "Nothing is tied on, so the first stamps will shake it all off."
}

test "the hint says what to do as the page loads, and with each tool for dressing" {
  var world = World()
  expect Report(world).hint
    == "Drag to lead the bear yourself, or take a new bale and dress your own."

  (tool, hint) = each(
    (Tool.heap, "Hold and rub over the figure to heap straw on it. Then tie it on."),
    (Tool.tie, "Draw twine across a limb and pull. Drag a pale loop to tighten it again."),
    (Tool.untie, "Touch a loop to take its twine back."),
  )

  world.apply(:choose(tool))
  expect Report(world).hint == hint
}

test "while a loop is in hand and not yet tight, the hint says to keep pulling" {
  var world = new_bale_on_desktop()
  world.apply(:choose(:tie))
  press_in_window(edit world, 440 / desktop.x, 0.5)
  world.apply(:point(vec2(560 / desktop.x, 0.5)))
  run(edit world, 1)
  expect Report(world).hint == "Keep pulling…"
}

test "after the bonfire, Dance says to dance on, except while it warns of loose straw" {
  set_time_limit(5m)
  var world = World()
  lead_to(edit world, street.length, spinning)
  run(edit world, 3)
  expect Report(world).hint == "Dance on, or take a new bale and try to do better."

  for _ in 0..12 { untie_directly(edit world, 0) }
  expect loops(world).is_empty() and world.bear.costume.worn > 0
  expect Report(world).hint == "Nothing is tied on, so the first stamps will shake it all off."

  spin_until_bare(edit world)
  expect Report(world).hint == "Dance on, or take a new bale and try to do better."
}
