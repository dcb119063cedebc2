// Draws a garden in plain ASCII, no wider than 80 columns.
import ./garden { Garden }
import ./grid { Square, at, patch_side, side }
import ./herd { Goat }
import ./lawn { Cover }
import ./rope { Reach }

pub const key = """
  The garden, on the left:
    , v w   grass of height 1, 2 and 3     *  flowers     o  eaten flowers
    1 to 4  stubble, by who trimmed it     #  shed        =  fence
    _       stubble that's been paid for   A  Alfie stands here, and so on
  Who reaches what, on the right:
    A  Alfie's stake   a  in Alfie's reach   +  in several   !  a bed in reach
  """

// The garden, and beside it, which goats reach each square.
pub fn overview(garden: Garden) -> Text {
  reaches = garden.yard.goats().map(goat => (goat, garden.yard.reach(goat)))
  left = draw(3, square => "{goat_on(garden, square)}{symbol(garden.lawn.covers[square])}")
  right = draw(2, square => reach_symbol(garden, reaches, square))
  List
    .filled_by(left.size, i => if left[i].is_empty() { "" } else { left[i].pad_end(46) + right[i] })
    .join("\n")
}

// How much rope one goat needs for each square that it reaches.
pub fn rope_needed(garden: Garden, goat: Goat) -> Text {
  reach = garden.yard.reach(goat)
  draw(5, square => {
    cover = garden.lawn.covers[square]
    needed = reach[square] else return backdrop(cover)
    "{if cover.is_bed() { "!" } else { "" }}{rope.show(needed)}"
  }).join("\n")
}

// Returns the lines of a labeled grid, with a gap between patches.
fn draw(width: Size, cell: fn(Square) -> Text) -> List<Text> {
  var lines: List<Text> = [draw_row("", width, x => "{grid.column_name(x)}")]
  for y in 0..side {
    if y > 0 and y % patch_side == 0 { lines.push("") }
    lines.push(draw_row("{y + 1}", width, x => cell(at(x, y))))
  }

  lines
}

fn draw_row(label: Str, width: Size, cell: fn(grid.Coordinate) -> Text) -> Text {
  var line = label.pad_start(2)
  for x in 0..side {
    if x > 0 and x % patch_side == 0 { line.add(" ") }
    line.add(cell(x).pad_start(width))
  }

  line
}

fn symbol(cover: Cover) -> Text {
  match cover {
    :grass(1) => ","
    :grass(2) => "v"
    :grass(_) => "w"
    :stubble(seat) => "{seat + 1}"
    :paid_stubble => "_"
    :flowers => "*"
    :stalks => "o"
    :shed => "#"
    :fence => "="
  }
}

// What a map of reach shows on a square that's out of reach.
fn backdrop(cover: Cover) -> Text {
  if cover.is_lawn() { "." } else { symbol(cover) }
}

// Goats can share a square. The map then shows the first, and the list below it has them all.
fn goat_on(garden: Garden, square: Square) -> Text {
  goats = garden.yard.goats().filter(goat => garden.yard.tether(goat).standing_at == square)
  goat = goats.first() else return ""
  goat.initial().upper_ascii()
}

fn reach_symbol(garden: Garden, reaches: [(Goat, Reach)], square: Square) -> Text {
  cover = garden.lawn.covers[square]
  var goats = List<Goat>()
  for (goat, reach) in reaches {
    if garden.yard.tether(goat).stake == square { return goat.initial().upper_ascii() }
    if reach[square] is not none { goats.push(goat) }
  }

  if goats.is_empty() { return backdrop(cover) }
  if cover.is_bed() { "!" } else if goats.size > 1 { "+" } else { goats[0].initial() }
}
