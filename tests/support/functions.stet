// Small functions that many tests and scripts make their declarations from.

pub const nan = 0.0 / 0.0

pub fn last_digit(action: Int) -> Int { action % 10 }

pub fn are_different<Kind: Equal>(a: Kind, b: Kind) -> Bool { a != b }

pub fn is_allowed(allowed: [List<Bool>], a: Int, b: Int) -> Bool { allowed[a][b] }

pub fn remainder(action: Int, divisor: Int) -> Int { action % divisor }

pub fn are_apart(a: Int, b: Int, gap: F64) -> Bool { F64((a - b).abs()) >= gap }
