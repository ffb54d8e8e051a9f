// The colors of the dyes, for the CPU and for shaders.
import shading { Rgb, srgb }
import ../market/women { Woman }
import ../rules/tontine { brass }

const brass_color = srgb(0xb9935c)
const dye_colors: List<Rgb> = Woman.all.map(woman => srgb(woman.color)) + [brass_color]
const deep_colors: List<Rgb> = Woman.all.map(woman => srgb(woman.deep_color)) + [brass_color]

pub fn dye_color(dye: u8) -> Rgb { dye_colors[min(dye, brass)] }

pub fn deep_color(dye: u8) -> Rgb { deep_colors[min(dye, brass)] }
