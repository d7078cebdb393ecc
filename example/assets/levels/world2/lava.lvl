player sprites/hero.sprite
exit lair.lvl
