// Runs calls that once took minutes, under a limit on their CPU time. Each limit is about ten times
// what the call should take, so a busy machine doesn't fail it.

import algebraic { Real }
import tasks

type WrongAnswer { name: Text }

WrongAnswer is Shown {
  fn text(self) -> LogLine { "wrong answer for {@name}" }
}

fn check<E: Copy>(name: Str, most: Duration, is_right: concurrent fn() -> Bool fails E) {
  Console.print("{name}, within {most}")
  if not tasks.isolated(limits: tasks.Limits { cpu: :total(most) }, () => is_right()) {
    fail WrongAnswer { name }
  }
}

// A daily interest rate.
fn daily() -> Real { Real.from_fraction(10_437, 10_000).root(365, 365) }

fn check_deposits() {
  check("two years of daily deposits", 30s, () => {
    daily().value_of(List.filled(730, 1)).digits(10) == "762.0886774758"
  })

  check("a year of daily deposits", 15s, () => {
    daily().value_of(List.filled(365, 1)).digits(10) == "372.8965491392"
  })

  check("a year of unequal deposits", 15s, () => {
    daily().value_of(List.filled_by(365, day => day % 7 + 1)).digits(10) == "1488.6297640444"
  })
}

fn main() { check_deposits() }
