house("Al", "Tudor").
house(c, h) if house(p, h) and parent(p, c).
heir(p, c) if house(p, h) and house(c, h) and parent(p, c).
ÇÆé