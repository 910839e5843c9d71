// Prints a hiking map as SVG. It shows a volcanic island with a crater lake, which has an islet of
// its own. A cloud hid part of the survey, and the map is left blank there.

import contours { Band, Line, Point }
import markup

const width = 161
const height = 121

// The heights are in meters. There's a color for each band, which is one more than the levels.
const levels: List<F64> = [-200.0, -100.0, 0.0, 100.0, 200.0, 300.0, 400.0, 500.0, 600.0, 700.0]

const colors: List<Text> = [
  "#7fb2d9", "#9cc6e4", "#c1def0", "#9fc78b", "#b7d398", "#d2dfa5",
  "#e9e3b0", "#e2cc98", "#d2b083", "#bf9777", "#f1e9e0",
]

fn elevation(x: F64, y: F64) -> F64? {
  if (x - 122.0).hypot(1.7 * (y - 88.0)) < 13.0 + 2.0 * (x / 3.0).sin() { return none }

  // Bending the coordinates turns round hills into ridges and valleys.
  east = x + 4.0 * (y / 9.0).sin() + 1.5 * ((x + y) / 4.3).sin()
  north = y + 4.0 * (x / 11.0).cos() + 1.5 * ((x - y) / 5.1).cos()
  from_crater = (east - 60.0).hypot(north - 58.0)
  volcano = bump(from_crater, 1900.0, 32.0)
    - bump(from_crater, 2100.0, 14.0)
    + bump(from_crater, 680.0, 4.0)
  hills = bump((east - 120.0).hypot(north - 72.0), 1000.0, 18.0)
    + bump((east - 134.0).hypot(north - 26.0), 500.0, 11.0)
  volcano + hills - 260.0
}

fn bump(distance: F64, top: F64, radius: F64) -> F64 { top * (-(distance / radius).powi(2)).exp() }

// SVG's y points down, so it's flipped to put north at the top.
fn path_data(points: [Point]) -> Text {
  "M" + points
    .map(point => "{point.x.to_fixed(2)},{(F64(height - 1) - point.y).to_fixed(2)}")
    .join(" ")
}

// Holes wind the other way from outlines, so SVG leaves them unfilled.
fn draw_band(band: Band, color: Str) -> Html {
  var rings = ""
  for polygon in band.polygons {
    rings.add(path_data(polygon.outline))
    for hole in polygon.holes { rings.add(path_data(hole)) }
  }

  "<path fill='{color}' d='{rings}'/>"
}

fn draw_line(line: Line) -> Html {
  color = if line.level <= 0.0 { "#3f78a8" } else { "#7a5230" }
  thickness = if line.level % 500.0 == 0.0 { 0.35 } else { 0.15 }
  "<path fill='none' stroke='{color}' stroke-width='{thickness}' d='{path_data(line.points)}'/>"
}

fn main() {
  traced = contours.trace(width, height, levels, (x, y) => elevation(F64(x), F64(y)))

  var shapes = List<Html>()
  for i, band in traced.bands { shapes.push(draw_band(band, colors[i])) }
  for line in traced.lines { shapes.push(draw_line(line)) }

  map: Html =
    "<svg xmlns='http://www.w3.org/2000/svg' viewBox='0 0 {width - 1} {height - 1}'>{shapes}</svg>"
  Console.print(map.text())
}
