test "pixels go row by row" {
  picture = Picture.new(3, 2, [1, 2, 3, 4, 5, 6])
  expect picture.at(2, 0) == 3 and picture.at(0, 1) == 4
}

test "a size that doesn't describe the pixels is refused" {
  expect Picture.new(0, 0, []) fails :empty
  expect Picture.new(-1, -1, [7]) fails :empty
  expect Picture.new(2, 2, [1, 2, 3]) fails :wrong_pixel_count(4, 3)
  expect Picture.new(Int.max_value(), Int.max_value(), [7]) fails :too_large
}

test "the largest picture has 2^31 pixels" {
  expect pixel_count(1 << 16, 1 << 15) == 1 << 31
  expect pixel_count((1 << 31) + 1, 1) fails :too_large
}

test "inverting swaps black and white" {
  expect Picture.new(3, 1, [0, 100, 255]).inverted() == Picture.new(3, 1, [255, 155, 0])
}

test "a refused picture's error says what's wrong" {
  expect "{PictureError.empty}" == "a picture's width and height have to be at least 1"
  expect "{PictureError.too_large}" == "a picture can have at most 2147483648 pixels"
  expect "{PictureError.wrong_pixel_count(4, 3)}" == "expected 4 pixels, but found 3"
}
