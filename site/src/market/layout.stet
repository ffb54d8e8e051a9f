// How each purse holds its coins.
import shading { Vec2, direction, sqrt }
import ../rules/ledger { purse_count }
import ../rules/rota { member_count }
import ../rules/tontine { bowl, dye_count, pot, pot_size }
import ./mat { Mat, Motif, Spot, golden_angle }
import ./stalls { Stall }

// Coins lie on a mat, circle round a member who's carrying them, or are heaped in a walker's load.
pub type Layout = mat(Mat) | ring | heap

pub fn Layout.place_of(self, spot: Spot) -> Vec2 {
  match self {
    :mat(mat) => mat.place_of(spot)
    :ring => direction(F32(spot) * golden_angle) * sqrt(12 + F32(spot) * 0.036)
    :heap => direction(F32(spot) * golden_angle) * sqrt(F32(spot) * 0.035)
  }
}

// Coins are drawn smaller where they're crowded, so that they don't run together.
pub fn Layout.coin_radius(self) -> F32 {
  if self is :mat(mat) and mat.cells.size < pot_size { 0.38 } else { 0.22 }
}

// Stalls that are next to each other get different motifs.
pub fn for_each_purse() -> List<Layout> {
  var layouts = List.filled(purse_count, Layout.heap)
  layouts[pot] = :mat(Mat.flower())
  for member in 0..member_count { layouts[bowl(member)] = :ring }
  for stall in Stall.all {
    motif = Motif.all[(stall.column * 2 + stall.row * 5) % Motif.all.size]
    layouts[stall.purse()] = :mat(Mat.woven(motif, Int(stall) % dye_count))
  }

  layouts
}
