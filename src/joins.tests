test "strings that are joined make one name" {
  line = each(
    `load("run_" .. frame .. ".png")`,
    `"run_"..self.frame..".png"`,
    `it's 'run_' + pad(frames["run"] + 1, 2) + ".png";`,
    `x = "ru" + "n_" + é + ".png", "other"`,
  )

  expect joined_names(line) == [`run_{}.png`]
}

expect joined_names(`a(dir + "/x.png"), b("sfx/" .. name)`) == [`{}/x.png`, `sfx/{}`]
expect joined_names(`["../a.png", "../b+.png"] x + 1`).is_empty()
