import ../rules/samples { papers_of }

test "the reasoning goes once round a loop, and leaves out the hangers-on" {
  expect reasoning(papers_of("noise>dog dog>fence fence>hole hole>dog"))
    == "The Dog Permit rests on the Fence Permit, which rests on the Hole Permit, "
      + "which rests on the Dog Permit. All is in order."
}
