player sprites/hero.sprite
exit cliffs.lvl
