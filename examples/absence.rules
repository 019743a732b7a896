founder(p) if parent(p, _) and not parent(_, p).
childless(p) if parent(_, p) and not parent(p, _).

# Half-siblings share a parent, and one of them has a parent whom the other doesn't.
sibling(x, y) if parent(p, x) and parent(p, y) and x != y.
half(x, y) if sibling(x, y) and parent(p, x) and not parent(p, y).
half(x, y) if half(y, x).
full(x, y) if not half(x, y) and sibling(x, y).
