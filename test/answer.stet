// How test/large.stet and timing/waits.stet report on each answer.

pub type WrongAnswer { name: Text }

WrongAnswer is Shown {
  fn text(self) -> LogLine { "wrong answer for {@name}" }
}

pub fn check(name: Str, is_right: Bool) {
  if not is_right { fail WrongAnswer { name } }
  Console.print("ok: {name}")
}
