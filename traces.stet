// Sequences of actions that count as equal when independent neighbors are swapped. They're known
// as Mazurkiewicz traces.

pub module

part src/independence
