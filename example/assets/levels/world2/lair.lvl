back lava.lvl
