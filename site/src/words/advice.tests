import ../rules/samples { drawn }

test "the advice says what the next draw could do to the circle" {
  expect about(drawn("dog>fence/3 fence>dog hole>moat", 2), [])
    == "The circle is safe for another day. One more card would make it 50 points."
  expect about(drawn("dog>fence/2 fence>dog hole>moat", 2), []).ends_with("could collapse.")
  expect about(drawn("dog>fence fence>dog noise>dog/1 hole>moat", 3), [])
    .ends_with("could shrink to 2.")
}

test "the advice doesn't warn of a collapse that every card left would prevent" {
  expect about(drawn("dog>fence/2 fence>dog dog>fence", 2), []).starts_with("The circle is safe")
}

test "the advice doesn't promise points that no card left could bring" {
  expect about(drawn("dog>fence fence>dog hole>moat", 2), [])
    == "The circle is safe for another day, but the next card can't make it larger."
}

test "with no circle, the advice lists what's lacking" {
  expect about(drawn("dog>fence+moat noise>dog+party hole>moat", 2), [])
    == "No circle yet. The desk lacks Fence, Moat and Party."
}

test "the advice is to stamp when there's nothing to wait for" {
  expect about(drawn("dog>fence fence>dog", 2), []).starts_with("The in-tray is empty.")
  expect about(drawn("dog>fence fence>dog ".repeat(5).trim(), 9), []).starts_with("All nine")
}

test "a desk that has been cleared isn't said to lack anything" {
  var current = drawn("dog>fence fence>dog hole>moat", 2)
  expect current.play(:stamp([0, 1]))
  expect about(current, []).starts_with("A clear desk.")
}
