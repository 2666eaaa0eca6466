// What an ordered chain says when its order is wrong, or its update breaks it.

part of ordered

// What's wrong with a declared order, as far as its bottom and top show.
pub type InvalidOrder = strict | bottom_not_below_top | top_ties_with_bottom

InvalidOrder is Shown {
  fn text(self) -> Text {
    match self {
      :strict => "is_at_most has to be true of a state and itself"
      :bottom_not_below_top => "is_at_most has to be true of the bottom and the top"
      :top_ties_with_bottom => "is_at_most can't be true both ways of a different bottom and top"
    }
  }
}

// The update broke the declared order at this step, so the bottom and the top can't be trusted to
// stand for the other starts.
pub data OrderBroken<State: Owned> { step: Step, breach: Breach<State> }

OrderBroken<State: Owned + Printable> is Shown {
  fn text(self) -> LogLine { "at {@step}, {@breach}" }
}

pub type Breach<State: Owned> =
  // `lower.from` was at most `upper.from`, but `lower.to` isn't at most `upper.to`.
  | crossed(lower: Move<State>, upper: Move<State>)
  // The bottom isn't at most `move.to`.
  | escaped_bottom(move: Move<State>, bottom: State)
  // `move.to` isn't at most the top.
  | escaped_top(move: Move<State>, top: State)
  // `lower.to` and `upper.to` are different, yet each is at most the other.
  | tied(lower: Move<State>, upper: Move<State>)

Breach<State: Owned + Printable> is Shown {
  fn text(self) -> LogLine {
    match self {
      :crossed(lower, upper) =>
        "the update broke the order: the lower state went {lower}, and the upper one {upper}"
      :escaped_bottom(move, bottom) =>
        "the update went {move}, which isn't at least the bottom, {bottom.printed()}"
      :escaped_top(move, top) =>
        "the update went {move}, which isn't at most the top, {top.printed()}"
      :tied(lower, upper) =>
        "two different states tie: the lower state went {lower}, and the upper one {upper}"
    }
  }
}
