// How coins are laid out. A mat's cells are ordered along a motif, and each color gets a run of
// them in proportion to its coins. So a mat is both a piece of pattern and a true chart of its
// purse.
import shading { Vec2, cos, direction, sqrt, vec2 }
import ../rules/tontine { Dye, dye_count, pot_size }

pub const pot_radius: F32 = 13

// Turning by this much each time spreads points evenly, as a sunflower does its seeds.
pub const golden_angle: F32 = 2.399963

pub type Motif = lozenge | river | cross | eyes | star | ladder | saltire | courtyard | fishbone

// Which of the motif's lines a cell is on. x and y are its distances from the middle of the mat.
fn Motif.line_at(self, x: Int, y: Int) -> Int {
  match self {
    :lozenge => x + y
    :river => y + (x % 8 - 4).abs()
    :cross => min(x, y) + 1
    :eyes => (x - 7).abs() + (y - 7).abs()
    :star => min(max(x, y), (x + y) * 2 / 3)
    :ladder => x + (y + 2) / 5 % 2 * 2
    :saltire => (x - y).abs() + 1
    :courtyard => max(x, y) + 1
    :fishbone => x + (y % 12 - 6).abs()
  }
}

// A place for one coin. Once a mat's cells are used up, the numbers go on in a second layer.
pub type Spot = Size

// `cells` are measured from the mat's middle, and `first_dye` is the color of its innermost band.
pub type Mat { pub readonly cells: List<Vec2>, first_dye: Dye } where cells.size > 0

// Every fourth line is left bare, as the dark lines are in mud cloth.
pub fn Mat.woven(motif: Motif, first_dye: Dye) -> Mat {
  var cells = List<(Int, Int)>()
  for y in -13..=13 {
    for x in -13..=13 {
      if motif.line_at(x.abs(), y.abs()) % 4 != 3 { cells.push((x, y)) }
    }
  }

  // Cells that mirror each other are kept together, so that even a part of a line is symmetrical.
  cells.sort_by(((x, y)) => (motif.line_at(x.abs(), y.abs()), x.abs(), y.abs()))
  Mat { cells: cells.map(((x, y)) => vec2(F32(x), F32(y))), first_dye }
}

// The inside of the pot, where the colors make a flower with a petal for each member.
pub fn Mat.flower() -> Mat {
  var cells = List.filled_by(
    pot_size,
    k => direction(F32(k) * golden_angle) * (sqrt(F32(k) / pot_size) * pot_radius),
  )
  cells.sort_by(
    cell => (cell.length() * (1000 - 110 * cos(cell.y.atan2(cell.x) * 12))).to_int_clamped()
  )
  Mat { cells, first_dye: 0 }
}

// Coins in the upper layers lie a little to one side, so that a pile looks like one.
pub fn Mat.place_of(self, spot: Spot) -> Vec2 {
  layer = spot / @cells.size
  @cells[spot % @cells.size] + direction(F32(layer) * golden_angle) * (F32(min(layer, 1)) * 0.36)
}

// A coin that's on a mat, or with no spot, one that's just arriving.
pub data Piece { dye: Dye, spot: Spot? }

// A run of cells. `tried` counts the spots in it that have been offered to a coin.
type Band { start: Int, width: Int, tried: Int = 0 }

fn Mat.bands(self, pieces: [Piece]) -> List<Band> {
  var counts = List.filled(dye_count, 0)
  for piece in pieces { counts[piece.dye] += 1 }

  var bands = List.filled(dye_count, Band { start: 0, width: 0 }), placed = 0
  for k in 0..dye_count {
    dye = (@first_dye + k) % dye_count
    start = placed * @cells.size / pieces.size
    placed += counts[dye]
    bands[dye] = Band { start, width: (placed * @cells.size).ceil_div(pieces.size) - start }
  }

  bands
}

// Gives each piece a spot of its own in its color's band. One that's well placed stays where it is.
pub fn Mat.arrange(self, pieces: [Piece]) -> List<Spot> {
  if pieces.is_empty() { return [] }
  var bands = @bands(pieces), taken = Set<Spot>()
  room = pieces.size.ceil_div(@cells.size) * @cells.size

  var spots = List.filled(pieces.size, Spot(0)), homeless = List<Int>()
  for k, piece in pieces {
    band = bands[piece.dye]
    if piece.spot is some(spot)
        and spot < room
        and 0 <= spot % @cells.size - band.start < band.width {
      spots[k] = spot
      taken.add(spot)
    } else {
      homeless.push(k)
    }
  }

  for k in homeless {
    spots[k] = bands[pieces[k].dye].take_spot(edit taken, @cells.size)
  }

  spots
}

fn Band.take_spot(edit self, edit taken: Set<Spot>, cell_count: Int) -> Spot {
  loop {
    spot = @tried / @width * cell_count + @start + @tried % @width
    @tried += 1
    if taken.add(spot) { return spot }
  }
}
