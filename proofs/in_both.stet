part of traces

// The common prefix of two sequences that don't conflict is just the actions that both have.

// The actions of u that v has too. If they don't conflict, this is their common prefix.
spec fn in_both<Action: Key + Copy + Owned>(u: [Action], v: [Action]) -> [Action] {
  decreases u.size
  claim result.size <= u.size, every x in result { u.has(x) }

  x = u.first() else return []
  if v.has(x) { [x] + in_both(u[1..], without_first(v, x)) } else { in_both(u[1..], v) }
}

proof fn Independence.in_both_is_greatest(self, u: [Action], v: [Action], rival: [Action]) {
  require @begins_both(rival, u, v)
  decreases u.size
  claim if @compatible(u, v) { @is_prefix(rival, in_both(u, v)) }

  if @compatible(u, v) and u.first() is some(x) {
    @compatible_by_leader(x, u[1..], v)
    @prefix_past_leader(rival, u, x)
    @prefix_without(rival, v, x)
    @in_both_is_greatest(u[1..], without_first(v, x), without_first(rival, x))
    if v.has(x) { @prefix_past_leader(rival, in_both(u, v), x) } else { @prefix_lacks(rival, v, x) }
  }
}

proof fn Independence.in_both_begins_both(self, u: [Action], v: [Action]) {
  require @compatible(u, v)
  decreases u.size
  claim @is_prefix(in_both(u, v), u), @equivalent(v, in_both(u, v) + without_each(v, u))

  if u.first() is some(x) {
    later = without_first(v, x)
    both = in_both(u[1..], later)
    rest = without_each(later, u[1..])
    @compatible_by_leader(x, u[1..], v)
    @in_both_begins_both(u[1..], later)
    if v.has(x) {
      @move_to_front(v, x)
      @replace_rest(v, [x], later, both + rest)
    } else {
      one_copy_fewer(v, x, x)
      @prefix_by(v, both, rest)
      @prefix_lacks(both, v, x)
      @prefix_of_admitted(v, x)
      @prefix_of_prefix(both, v, [x] + v)
      @prefix_past_leader(both, [x] + v, x)
      @prefix_past_leader(both, u, x)
    }
  } else {
    @reflexive(v)
  }
}

proof fn Independence.in_both_past_first(self, start: [Action], u: [Action], whole: [Action]) {
  require start.size > 0, @compatible(start, u), @is_prefix(in_both(start, u), whole)

  x = start[0]
  claim @is_prefix(in_both(start[1..], without_first(u, x)), without_first(whole, x))
  claim if u.has(x) { @can_lead(whole, x) }

  if u.has(x) {
    @prefix_by_leader(x, in_both(start[1..], without_first(u, x)), whole)
  } else {
    @in_both_begins_both(start, u)
    @prefix_by(u, in_both(start, u), without_each(u, start))
    @prefix_lacks(in_both(start, u), u, x)
    @prefix_without(in_both(start, u), whole, x)
  }
}

// A prefix of a common extension is made of what it shares with each of the two.
proof fn Independence.prefix_is_distributed(
  self,
  joined: [Action],
  u: [Action],
  v: [Action],
  start: [Action],
  whole: [Action],
) {
  require @is_common_extension(joined, u, v), @is_prefix(start, joined)
  require @extends_both(whole, in_both(start, u), in_both(start, v))
  decreases start.size
  claim @is_prefix(start, whole)

  if start.first() is some(x) {
    @prefix_by_leader(x, start[1..], joined)
    @extension_past_leader(joined, u, v, x)
    @in_both_past_first(start, u, whole)
    @in_both_past_first(start, v, whole)
    @prefix_is_distributed(
      without_first(joined, x),
      without_first(u, x),
      without_first(v, x),
      start[1..],
      without_first(whole, x),
    )
    @prefix_by_leader(x, start[1..], whole)
  }
}
