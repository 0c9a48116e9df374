// A picture drawn in Braille characters, each of which has two columns of four dots.
import extra/tui { Frame, Style }

const dot_bits: [[u32; 4]; 2] = [[0x01, 0x02, 0x04, 0x40], [0x08, 0x10, 0x20, 0x80]]
const blank_braille: u32 = 0x2800

// A cell has just one style, which is that of the last dot that was set in it.
data Cell { bits: u32 = 0, style: Style = Style {} }

pub type Dots { pub readonly columns: Size, pub readonly rows: Size, cells: List<Cell> }

pub fn Dots.new(columns: Size, rows: Size) -> Dots {
  Dots { columns, rows, cells: List.filled(columns * rows, Cell {}) }
}

// `y` counts up from the bottom. Dots outside the picture are left out.
pub fn Dots.set(edit self, x: Int, y: Int, style: Style) {
  down = @rows * 4 - 1 - y
  if not (0 <= x < @columns * 2 and 0 <= down < @rows * 4) { return }
  edit cell = @cells[down / 4 * @columns + x / 2]
  cell = Cell { bits: cell.bits | dot_bits[x % 2][down % 4], style }
}

// Joins two points, of which `from` isn't to the right of `to`.
pub fn Dots.line(edit self, from: (Int, Int), to: (Int, Int), style: Style) {
  (across, up) = (to.0 - from.0, to.1 - from.1)
  steps = max(max(across, up.abs()), 1)
  for step in 1..=steps {
    @set(from.0 + (across * step).ceil_div(steps), from.1 + up * step / steps, style)
  }
}

pub fn Dots.draw(self, edit frame: Frame, left: Int, top: Int) {
  for index, cell in @cells {
    if cell.bits == 0 { continue }
    char = Char.of(blank_braille + cell.bits) else panic("every pattern is a character")
    frame.put(left + index % @columns, top + index / @columns, "{char}", cell.style)
  }
}

test "a line climbs from the bottom left to the top right" {
  var picture = Dots.new(2, 1), frame = Frame.new((2, 1))
  picture.line((-1, -1), (4, 4), Style {})
  picture.draw(edit frame, 0, 0)
  expect frame.text().trim() == "⡠⠊"
}
