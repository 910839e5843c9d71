import system { FakeLog, FakeStdout }

test "the map has every band, and a coast" {
  var stdout = FakeStdout.new()
  code = with Console = edit stdout, Log = FakeLog.new() { main() }
  svg = stdout.out.utf8_lossy()
  expect code == 0 and svg.starts_with("<svg ") and svg.ends_with("</svg>\n")
  expect colors.all(color => svg.contains("fill='{color}' d='M"))
  expect svg.contains("stroke='#3f78a8' stroke-width='0.35'")
}
