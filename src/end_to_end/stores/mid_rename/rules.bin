ÿ‚¶’YòáX¤0ıÅBBoBCyBCyBDiCXanBCyBZoBBoXChouse("Zo", "Tudor").
house(c, h) if house(p, h) and parent(p, c).
°ôN£