// How a command says that it can't go on.
import system

pub const exit_trouble: u8 = 2

// Something that the user has to put right in a file that they named.
pub data Trouble { file: Text, message: Text }

pub Trouble is Shown {
  fn text(self) -> LogLine { "{@file}: {system.unquoted_line(@message)}" }
}
