import ./early_bills { reminder }
import ./sheet { Line }

fn on_first_bill(pleats: List<Line>) -> WayForward {
  find(reminder, Fold { pleats }, reminder.solutions())
}

test on_first_bill {
  []                                   => :begin
  [:row(99)]                           => :begin
  [:column(0)]                         => :keep_folding
  [:column(0), :row(99), :column(0)]   => :keep_folding
  [:column(0), :row(4)]                => :no_reply
  [:column(2), :column(1), :column(0)] => :no_words
}
