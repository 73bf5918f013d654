test "a seed always draws the same specimen, and another seed a different one" {
  expect Specimen.draw(120, 80, seed: 1) == Specimen.draw(120, 80, seed: 1)
  expect Specimen.draw(120, 80, seed: 1) != Specimen.draw(120, 80, seed: 2)
}

test "features are darker than iron" {
  specimen = Specimen.draw(300, 200, seed: 1)
  expect Feature.all.all(feature => specimen.features.has(feature))
  for pixel, grey in specimen.micrograph.pixels {
    expect if specimen.features[pixel] == :iron { grey > 100 } else { grey < 150 }
  }
}

test "any size that a picture can have is drawn, and no other" {
  expect Specimen.draw(1, 1, seed: 1).features == [:iron]
  expect Specimen.draw(15_000, 1, seed: 1).micrograph.width == 15_000
  expect Specimen.draw(1, 15_000, seed: 1).micrograph.height == 15_000
  expect Specimen.draw(0, 5, seed: 1) fails :empty
  expect Specimen.draw(1 << 20, 1 << 20, seed: 1) fails :too_large
}

test "no pit or speck touches a flake" (seed: u32) {
  features = Specimen.draw(160, 90, seed).features
  for pixel, feature in features {
    if feature is not :pit | :speck { continue }
    for y in max(pixel / 160 - 1, 0)..min(pixel / 160 + 2, 90) {
      for x in max(pixel % 160 - 1, 0)..min(pixel % 160 + 2, 160) {
        expect features[y * 160 + x] != :flake
      }
    }
  }
}
