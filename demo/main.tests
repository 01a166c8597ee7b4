import system { FakeStdout }

test "the study gives the table's hours of sun" {
  var stdout = FakeStdout.new()
  with Console = edit stdout { print_study(Scene.new(patio.panels())) }

  // The wall is 4.8 m to the west and 1.85 m higher, so the sun clears it until about 16:15.
  expect stdout.out.utf8_lossy().contains("The table gets 10.2 hours of sun.\n")
}

test "the picture has three paths for each panel, under each of two lights" {
  svg = picture.draw(Scene.new(patio.panels())).text()
  expect svg.starts_with("<svg ") and svg.count("<path ") == 2 * 3 * patio.panels().size
}
