part of traces

// What a trace holds. This is the only code that touches its log and its index.

// A sequence of actions, up to swaps of independent neighbors. It keeps just one of its orders,
// which callers aren't shown. That's the log, without any actions that the index marks as removed.
pub type Trace<Action: Key + Copy + Owned, Kind: Key + Copy + Owned> {
  pub readonly independence: Independence<Action, Kind>,
  log: List<Action>,
  // Only `remove_first` makes an index. It covers the log as it was at the last such call.
  index: Box<Remainder<Action, Kind>>? = none,
}
  claim if @index is some(index) {
    identical(index.independence, @independence)
      and index.given_count() <= @log.size
      and index.sequence() == @log[..index.given_count()]
  }

// Makes the trace of a sequence of actions.
pub fn Independence.trace(self, take actions: List<Action>) -> Trace<Action, Kind> {
  claim result.some_order() == actions, identical(result.independence, self)

  Trace { independence: self, log: actions }
}

// The number of actions, counting repeats.
pub fn Trace.size(self) -> Size {
  claim result == @some_order().size

  @log.size - (@index?.removed_count else 0)
}

pub fn Trace.is_empty(self) -> Bool {
  claim result == (@some_order().size == 0)

  @size() == 0
}

// Adds an action at the end, in amortized constant time.
pub fn Trace.push(edit self, take action: Action) {
  claim @some_order() == (old self).some_order() + [action],
    identical(@independence, old @independence)

  @log.push(action)
}

// Removes an action from the front, if swaps can bring it there, and says whether it did. The first
// call indexes the trace, and after that each takes amortized O(k) time.
pub fn Trace.remove_first(edit self, action: Action) -> Bool {
  spec before = (old self).some_order()

  claim result == @independence.is_prefix([action], before)
  claim if result {
    @independence.equivalent([action] + @some_order(), before)
  } else {
    @some_order() == before
  }

  claim identical(@independence, old @independence)

  var index = @index.take() else Box.of(Remainder { independence: @independence })
  index.extend(@log[index.given_count()..])
  proof @independence.removing_leader(before, action)
  could_lead = index.remove_leading(action)

  // Once most of the log has been removed, it starts afresh with no index. That way no call's time
  // depends on how much has been removed.
  if index.removed_count > @log.size / 2 {
    @log = index.without_removed(@log)
  } else {
    @index = index
  }

  could_lead
}

// Adds all of another trace's actions at the end.
fn Trace.extend(edit self, next: Trace<Action, Kind>) { @log.extend(next.order().slice()) }

// The order that a trace keeps. It's only a copy if the log may have actions that were removed.
type Order<Action> = borrowed([Action]) | copied(List<Action>)

fn Trace.order(self) -> Order<Action> {
  claim result.slice() == @some_order()

  index = @index else return :borrowed(@log)
  indexed = index.given_count()
  :copied(index.without_removed(@log[..indexed]) + @log[indexed..])
}

fn Order.slice(self) -> [Action] {
  match self {
    :borrowed(actions) => actions
    :copied(actions) => actions
  }
}
