// 0 and 1 lead to each other, and on to 2.
const links: List<Link> = [(0, 1), (1, 0), (1, 2)]

test "the check passes the right groups, and none that is too small or too large" {
  expect are_right(links, [0, 0, 2], [1, 1, 0])
  expect not are_right(links, [0, 1, 2], [2, 1, 0])
  expect not are_right(links, [0, 0, 0], [0, 0, 0])
  expect not are_right(links, [2, 2, 2], [0, 0, 0])
}

test "a ring of a hundred thousand nodes is one group" {
  size = 100_000
  found = leaders(size, List.filled_by(size, node => (node, (node + 1) % size)))
  expect found.all(leader => leader == found[0])
}
