import system { FakeStdout }

test "the tour prints its exact answers" {
  var stdout = FakeStdout.new()
  code = with Console = edit stdout { main() }
  expect code == 0
  expect stdout.out.utf8_lossy().lines() == [
    "A cube of volume 2 has an edge of 1.2599210498948731647672106072782283505702",
    "The alley's width is 1.231185... (a root of x^8 - 22x^6 + 163x^4 - 454x^2 + 385)",
    "Gauss's formula for the 17-gon is exact: true",
    "One path is 1999999.999999999999999999749999 long, and another 2000000",
    "They're equal: false, and the first one's floor is 1999999",
    "The line x = 1.587401 crosses the folium at y = -2.519842... (a root of x^3 + 16)",
    "The line x = 1.587401 touches the folium at y = 1.259921... (a root of x^3 - 2)",
    "The alley's width is read back as 1.23118572377866882996",
    "The edge's 100th root is refused: this needs a polynomial of degree 300, and max_degree is 64",
  ]
}
