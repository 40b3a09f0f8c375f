// A mural's colors, and the symbols that stand for them in a drawing's rows.
import json { Json }

// A position in the palette.
pub type Color = u8

// The palette's first color, which makes no lines or shapes.
pub const background: Color = 0

type Symbol = Text where it.size == 1 and is_symbol(it[0]), "must be one letter, digit or dot"
type ColorName = Text where 1 <= it.char_count() <= 60, "must have 1 to 60 characters"
type Hex = Text where is_hex(it), "must be a color such as #c0ffee"

pub data Paint is Json { symbol: Symbol, name: ColorName, hex: Hex }

pub type Palette = List<Paint>
  where 2 <= it.size <= 63, "must have 2 to 63 colors",
    has_distinct_symbols(it), "can't use a symbol twice"

fn is_symbol(byte: u8) -> Bool { byte.is_letter() or byte.is_digit() or byte == '.' }

fn is_hex(text: Str) -> Bool {
  text.size == 7 and text.strip_prefix("#")?.parse_digits(16) is not none
}

fn has_distinct_symbols(paints: [Paint]) -> Bool {
  paints.all(paint => paints.count(other => other.symbol == paint.symbol) == 1)
}

pub proof fn symbols_differ(palette: Palette) {
  claim every first in 0..palette.size {
    every second in 0..palette.size {
      if palette[first].symbol[0] == palette[second].symbol[0] { first == second }
    }
  }
}
