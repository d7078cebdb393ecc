back meadow.lvl
music sounds/wind.tune
