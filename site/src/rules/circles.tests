import ./cards { FileNumber }
import ./samples { ids, papers_of, seated }

test "a group can be stamped only when all of its demands are met inside it" {
  expect can_stamp(papers_of("dog>fence fence>dog"))
  expect can_stamp(papers_of("dog>fence fence>dog noise>dog"))
  expect not can_stamp(papers_of("dog>fence fence>hole"))
  expect not can_stamp(papers_of("dog>fence+moat fence>dog"))
  expect not can_stamp(papers_of("dog>fence"))
  expect not can_stamp([])
}

test "the largest circle joins separate ones, and takes in their hangers-on" {
  papers = papers_of("dog>fence ghost>party fence>dog hole>moat party>ghost noise>dog")
  expect ids(largest(papers)) == [0, 1, 2, 4, 5]
  expect missing(papers) == [:moat]
}

test "one unmet demand brings down a whole chain" {
  expect largest(papers_of("dog>fence fence>hole hole>moat moat>castle")).is_empty()
}

test "the largest circle is the biggest of the 512 groups that can be stamped" (file: FileNumber) {
  papers = seated(cards.shuffled(file)[..desk_size])
  var best = List<Paper>()
  for mask in 0..512 {
    group = papers.filter(paper => (mask >> paper.seat) & 1 == 1)
    if group.size > best.size and can_stamp(group) { best = group }
  }

  expect largest(papers) == best
}
