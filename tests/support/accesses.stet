// Reads and writes, for examples of replicas that are written by hand. An action is r or w, the
// letters of the keys that it touches, and a number that isn't part of its kind.
import traces { Independence, Trace }

pub fn without_number(action: Text) -> Text { action.trim_chars(ascii_set("0123456789")) }

fn are_independent(a: Text, b: Text) -> Bool {
  (a.starts_with("r") and b.starts_with("r")) or not a.bytes[1..].any(key => b.bytes[1..].has(key))
}

pub fn store() -> Independence<Text, Text> { Independence.of_rule(without_number, are_independent) }

// Spaces separate the actions of each history.
pub fn histories(logs: [Str]) -> List<Trace<Text, Text>> {
  require logs.all(log => log.words().all(word => word.starts_with("r") or word.starts_with("w")))

  logs.map(log => store().trace(log.words().map(word => "{word}")))
}

// The actions in their canonical order.
pub fn written(history: Trace<Text, Text>) -> Text { history.actions().join(" ") }
