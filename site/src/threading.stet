// The colors that the beads are threaded in. A bead's color depends on its number alone, so the
// pattern in a pile shows how the chain fell.
import shading { Rgb, srgb }
import ./ledger { bead_count }

pub table Threading | label: Str | hues: [u32; 6] {
  carnival          | "Carnival" | [0xff4f5e, 0xffa630, 0xffe9b0, 0x2fd4b5, 0x3a86ff, 0xc265ff]
  ember             | "Ember"    | [0xfff0c8, 0xffc23d, 0xff7a2b, 0xe0313f, 0x9c2b6b, 0xff9e7d]
  lagoon            | "Lagoon"   | [0xeafff4, 0x8ef0b8, 0x1fc7c1, 0x2385e8, 0x6a5cf0, 0xffd76a]
}

const band_beads = 150
const marker_spacing = 25

// Each bead's color, from the head of the chain to its tail. Broad bands make the pattern in a
// pile, and a few beads of another color in each band let the eye follow the racing chain.
pub fn Threading.colors(self) -> List<Rgb> {
  hues = @hues.map(srgb)
  List.filled_by(bead_count, number => {
    band = number / band_beads
    is_marker = number % marker_spacing == marker_spacing / 2
    hue = hues[band % hues.size]
    if is_marker { hue.mix(shading.white, 0.6) } else { hue * (0.8 + shading.random(number) * 0.3) }
  })
}
