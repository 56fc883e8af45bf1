// A cell's exchange rate is the sugar that one mineral is worth to it. Rates are shown in bands of
// color, and every third band has four times the rate.
import shading { ln }
import ./barter { Stock }

pub const band_count = 13
const even_band = 6
pub type Band = Int where 0 <= it < band_count

// They run from where minerals are cheapest to where sugar is.
pub const band_colors: [u32; band_count] = [
  0x8650c8, 0x6458d6, 0x4474e0, 0x3397dc, 0x2bb3c4, 0x3cc09c, 0x78c66e,
  0xb2cf52, 0xe2d040, 0xf4b033, 0xf08a2e, 0xe6642f, 0xd2424a,
]

// How many bands above an even rate this stock is.
pub fn level(stock: Stock) -> F32 {
  ln(F32(max(stock.sugar, 1)) / F32(max(stock.minerals, 1))) * 3 / ln(4)
}

pub fn band_at(level: F32) -> Band {
  (level + F32(even_band)).round().to_int_clamped(0, band_count - 1)
}

expect band_at(level(Stock { sugar: 300, minerals: 300 })) == 6
expect band_at(level(Stock { sugar: 400, minerals: 100 })) == 9
expect band_at(level(Stock { sugar: 10, minerals: 160 })) == 0
expect band_at(level(Stock { sugar: 9000, minerals: 0 })) == 12
