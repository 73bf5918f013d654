test "a background has to be below the graphite level" {
  (level, graphite_level) = each((u8(128), u8(128)), (255, 128), (0, 0))
  expect Background(level, graphite_level) fails BackgroundError { .. }
}

test "a background can have any level below the graphite level" {
  (level, graphite_level) = each((u8(127), u8(128)), (0, 1), (254, 255))
  expect Background(level, graphite_level).level == level
}

test "a refused background's error gives both levels" {
  _ = Background(200, graphite_level: 128) catch e {
    expect "{e}" == "a background has to be below the graphite level of 128, but found 200"
    return
  }

  panic("it wasn't refused")
}

test "graphite keeps its filtered level, and the rest goes to the background" {
  background = Background(30, graphite_level: 128)
  expect background.flattened(filtered: 128, own: 200) == 128
  expect background.flattened(filtered: 127, own: 200) == 30
  expect background.flattened(filtered: 10, own: 200) == 30
}

test "a pixel that's darker than the background isn't brightened" {
  expect Background(30, graphite_level: 128).flattened(filtered: 10, own: 29) == 29
}
