// Writes an SVG picture, a shape at a time. Colors and anchors are written as they are, so they
// have to be the program's own. Only a label's words may come from outside.

pub data Point { x: Int, y: Int }

pub fn Point.moved(self, right: Int, down: Int) -> Point { Point { x: @x + right, y: @y + down } }

pub type Svg { text: Text }

// `expected_bytes` is only a guess, which saves moving the text as it grows.
pub fn Svg.new(width: Int, height: Int, background: Str, expected_bytes: Int) -> Svg {
  var text = ""
  text.reserve(expected_bytes)
  text.add("<svg xmlns=\"http://www.w3.org/2000/svg\" viewBox=\"0 0 {width} {height}\"")
  text.add(" font-family=\"sans-serif\">\n")
  text.add("<rect width=\"{width}\" height=\"{height}\" fill=\"{background}\"/>\n")
  Svg { text }
}

pub fn Svg.finish(take self) -> Text {
  @text.add("</svg>\n")
  @text
}

pub fn Svg.blank_line(edit self) { @text.push('\n') }

pub fn Svg.line(edit self, points: [Point], color: Str, width: Int) {
  @text.add("<polyline points='")
  @add_coordinates(points)
  @text.add("' fill='none' stroke='{color}' stroke-width='{width}'/>\n")
}

pub fn Svg.shape(edit self, points: [Point], color: Str) {
  @text.add("<polygon points='")
  @add_coordinates(points)
  @text.add("' fill='{color}'/>\n")
}

pub fn Svg.dot(edit self, center: Point, size: Int, color: Str) {
  @text.add("<circle cx='{center.x}' cy='{center.y}' r='{size}' fill='{color}'/>\n")
}

// XML has no way to write a control character, so a design can't have one in a month's name.
pub fn Svg.label(edit self, words: Str, at: Point, size: Int, color: Str, anchor: Str) {
  @begin_text(at, size, color, anchor)
  @text.add_html_escaped(words)
  @text.add("</text>\n")
}

pub fn Svg.number(edit self, number: Int, at: Point, size: Int, color: Str, anchor: Str) {
  @begin_text(at, size, color, anchor)
  @text.add("{number}</text>\n")
}

fn Svg.begin_text(edit self, at: Point, size: Int, color: Str, anchor: Str) {
  @text.add("<text x='{at.x}' y='{at.y}' font-size='{size}' fill='{color}' text-anchor='{anchor}'>")
}

fn Svg.add_coordinates(edit self, points: [Point]) {
  for index, point in points {
    if index > 0 { @text.push(' ') }
    @text.add("{point.x},{point.y}")
  }
}
