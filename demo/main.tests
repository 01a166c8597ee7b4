import system { FakeStdout }

test "the study gives the table's hours of sun" {
  var stdout = FakeStdout.new()
  with Console = edit stdout { print_study(Scene.new(patio.panels())) }

  // The wall is 4.8 m to the west and 1.85 m higher, so the sun clears it until about 16:15.
  expect stdout.out.utf8_lossy().contains("The table gets 10.2 hours of sun.\n")
}

test "the picture has four paths for each panel, under each of two lights" {
  svg = picture.draw(Scene.new(patio.panels())).text()
  expect svg.starts_with("<svg ") and svg.count("<path ") == 2 * 4 * patio.panels().size
}

test "the picture strokes each ring of each shadow" {
  scene = Scene.new(patio.panels())
  strokes = picture.draw(scene).text().lines().filter(line => line.contains(`stroke="#3d4a8a"`))
  for at, outlines in scene.regions(patio.sun_at(10.5), :shaded) {
    expect strokes[at].count("Z") == outlines.regions.sum(region => 1 + region.holes.size)
  }

  expect strokes[0].count("Z") > 1
}
