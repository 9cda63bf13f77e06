// Positions for the tests.
import ./board { Side }

pub fn side(points: [u8; 6]) -> Side { Side.of(points) else panic("more than fifteen checkers") }
