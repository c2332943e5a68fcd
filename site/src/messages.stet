// The messages that stand over the picture for a few seconds.
import widgets/toasts
import ./rules/news { News }
import ./rules/river

pub fn announce(items: [News]) {
  for item in items { toasts.show(headline(item)) }
}

fn headline(item: News) -> Text {
  match item {
    :founded(run) => "A new run has hatched. To them, home is {run.title()}."
    :died_out(run) => "No fish remembers {run.title()} any more."
    :torn_loose(spring) => "The {spring.label} flood is tearing logs loose."
  }
}

pub fn say_family_died_out() { toasts.show("None of her young lived to come back.") }

pub fn say_no_logs_left() {
  toasts.show("All {river.max_logs} logs are in the river. Touch one to lift it out.")
}

pub fn say_logs_put_back(returned: Int, left: Int) { toasts.show(put_back_message(returned, left)) }

fn put_back_message(returned: Int, left: Int) -> Text {
  message = "{returned.with_noun("log", "logs")} put back."
  match left {
    0 => message
    1 => "{message} 1 can't go back, since another log has its row."
    else => "{message} {left} can't go back, since other logs have their rows."
  }
}

expect put_back_message(0, 2)
  == "0 logs put back. 2 can't go back, since other logs have their rows."
