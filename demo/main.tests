import system { FakeDisk }

with Fs, Disk, FileInfo, FileControl = FakeDisk.new()

test "a picture is saved as a binary PGM file" {
  save("tiny", Picture.new(2, 1, ['a', 'b']))
  expect io.read("tiny.pgm") == "P5\n2 1\n255\nab".bytes
}
