// The colors of the dyes, for the CPU and for shaders.
import shading { Rgb, black, srgb }
import ../market/women { Woman, color_of }
import ../rules/tontine { brass, dye_count }

const dye_colors: List<Rgb> = List.filled_by(dye_count, dye => srgb(color_of(dye)))
const deep_colors: List<Rgb> = Woman.all.map(woman => srgb(woman.deep_color)) + [black]

// The `min` shows the compiler that the index is safe, which spares each shader a guard.
pub fn dye_color(dye: u8) -> Rgb { dye_colors[min(dye, brass)] }

pub fn deep_color(dye: u8) -> Rgb { deep_colors[min(dye, brass)] }
