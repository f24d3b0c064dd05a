// The ways in which one brightness is compared with another.

pub inline fn is_a_quarter_darker(level: Int, than: Int) -> Bool { 4 * level < 3 * than }

pub inline fn is_an_eighth_darker(level: u8, than: u8) -> Bool { 8 * u16(level) < 7 * u16(than) }

pub inline fn is_within_an_eighth(level: u8, of: u8) -> Bool { gap(level, of) < of / 8 }

pub inline fn is_within_a_24th(level: u8, of: u8) -> Bool { u16(gap(level, of)) * 24 < of }

inline fn gap(a: u8, b: u8) -> u8 { max(a, b) -% min(a, b) }
