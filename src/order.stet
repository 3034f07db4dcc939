part of traces

// One of a trace's orders. It's only a copy if the log may have actions that were removed.
type Order<Action> = borrowed([Action]) | copied(List<Action>)

fn Trace.order(self) -> Order<Action> {
  claim result.actions() == @some_order()

  front = @front else return :borrowed(@log)
  covered = front.given_count()
  :copied(front.without_removed(@log[..covered]) + @log[covered..])
}

fn Order.actions(self) -> [Action] {
  match self {
    :borrowed(actions) => actions
    :copied(actions) => actions
  }
}
