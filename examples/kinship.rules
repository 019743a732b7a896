# parent(p, c) comes from the records, and means that p is a parent of c.

ancestor(a, d) if parent(a, d).
ancestor(a, d) if parent(a, c) and ancestor(c, d).

# This includes half-siblings.
sibling(x, y) if parent(p, x) and parent(p, y) and x != y.

# First cousins, second cousins and so on.
cousin(x, y) if parent(p, x) and parent(q, y) and sibling(p, q) and x != y.
cousin(x, y) if parent(p, x) and parent(q, y) and cousin(p, q) and x != y.

# The crown's luck skips a generation. These two rules refer to each other.
lucky("Aldric").
unlucky(c) if lucky(p) and parent(p, c).
lucky(c) if unlucky(p) and parent(p, c).
