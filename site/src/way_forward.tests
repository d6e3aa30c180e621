import test_tabs { css, open_tab }
import ./early_bills { reminder }
import ./sheet { Line }

fn on_first_bill(pleats: List<Line>) -> WayForward {
  find(reminder, Fold { pleats }, reminder.solutions())
}

test on_first_bill {
  []                                   => :begin
  [:row(99)]                           => :begin
  [:column(0)]                         => :keep_folding
  [:column(0), :row(99), :column(0)]   => :keep_folding
  [:column(0), :row(4)]                => :no_reply
  [:column(2), :column(1), :column(0)] => :no_words
}

test "the desk says whether to keep folding or to let a pleat out" with test_tabs {
  tab = open_tab("/")
  expect tab.has_text(css(".advice"), "still their demand")
  tab.click("Pleat column 1")
  expect tab.has_text(css(".advice"), "Keep folding")
  tab.click("Pleat column 2")
  expect tab.has_text(css(".advice"), "no reply in these words")
  tab.click("Pleat column 3")
  expect tab.has_text(css(".advice"), "folded away every word") and tab.is_disabled("Mail it")
}
