import ../rules/samples { papers_of }

test "the reasoning goes once round a loop, and leaves out the hangers-on" {
  expect reasoning(papers_of("noise>dog dog>fence fence>hole hole>dog"))
    == "The Dog Permit rests on the Fence Permit, which rests on the Hole Permit, "
      + "which rests on the Dog Permit. All is in order."
}

test "each place has a rank of its own" {
  expect [1, 2, 3, 4].map(place => "{ordinal(place)}: {rank(place)}") == [
    "first: Permanent Secretary",
    "second: Senior Registrar",
    "third: Acting Deputy Clerk",
    "last: Member of the Public",
  ]
}
