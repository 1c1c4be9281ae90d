test "woad over weld makes green" {
  color = undyed.dipped(:weld).dipped(:woad)
  expect color.green > color.red and color.green > color.blue
}

test "the later of two baths shows more" {
  expect undyed.dipped(:indigo).dipped(:madder).red > undyed.dipped(:madder).dipped(:indigo).red
}

test "a second dip deepens the color" {
  dye = each(Dye.all)
  once = undyed.dipped(dye)
  twice = once.dipped(dye)
  expect twice.red <= once.red and twice.green < once.green and twice.blue < once.blue
}

expect rgb(0, 100, 200).blend(rgb(200, 100, 0), 25) == rgb(50, 100, 150)
expect Dye.indigo.rotated(1) == :woad and Dye.indigo.rotated(-1) == :iron

// A saved length names its dyes, so changing one would recolor cloth that's already woven.
test "each dye gives the color that saved lengths were woven with" {
  expect Dye.all.map(dye => undyed.dipped(dye)) == [
    rgb(32, 58, 120),
    rgb(100, 166, 202),
    rgb(241, 204, 62),
    rgb(239, 139, 38),
    rgb(193, 49, 38),
    rgb(218, 86, 130),
    rgb(108, 60, 130),
    rgb(123, 80, 46),
    rgb(45, 43, 46),
  ]
}
