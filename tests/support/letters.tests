// Traces for examples that are written by hand.
import traces { Independence, Trace, itself }

// Here b can swap with a and with c, and r with itself. Nothing else can swap.
pub fn letters(text: Str) -> Trace<Char, Char> {
  pairs = [('a', 'b'), ('b', 'c'), ('r', 'r')]
  Independence<Char, Char>.of_pairs(itself, pairs).trace(text.char_list())
}
