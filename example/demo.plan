# The demo has the first world.
start levels/world1/meadow.lvl
forbid levels/world2
