import system { FakeLog, FakeStdout }

// Returns the text of each panel of the picture.
fn panels() -> List<Text> {
  var stdout = FakeStdout.new()
  code = with Console = edit stdout, Log = FakeLog.new() { main() }
  svg = stdout.out.utf8_lossy()
  expect code == 0 and svg.starts_with("<svg") and svg.ends_with("</svg>\n")
  svg.split_text("<g ").map(panel => "{panel}")[1..]
}

fn circles(panel: Str) -> List<Text> {
  panel.lines().filter(line => line.starts_with("<circle")).map(line => "{line}")
}

test "the demo draws all of its dots, and as many as its legends say" {
  var (before, after) = (0.0, 0.0)
  for i in 0..side * side {
    (column, row) = (i % side, i / side)
    before += population(column, row)
    if (column - 46).pow(2) + (row - 50).pow(2) >= 13 * 13 { after += population(column, row) }
  }

  drawn = panels()
  expect drawn[..2].all(panel => panel.contains("one dot is 3 people"))
  expect drawn.map(panel => F64(circles(panel).size))
    == [(before / 3.0).round(), (after / 3.0).round(), 1800.0, 3000.0]
}

test "nearly all of the dots that the lake doesn't cover stay where they were" {
  drawn = panels()
  (before, after) = (Set.of(circles(drawn[0])), circles(drawn[1]))
  expect after.count(circle => not before.has(circle)) < after.size / 100
}
