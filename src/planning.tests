// Plans a dance from its text, for the tests of every module.
import ./dance_file
import ./referee
import ./show { Show }
import ./trouble { Trouble }

pub fn show_of(text: Str) -> Show { Show.plan(dance_file.parse(text)) }

// Returns why the dance is refused. If it isn't, the referee has to find that it keeps every rule.
pub fn trouble_of(text: Str) -> Trouble? {
  planned = show_of(text) catch Trouble(trouble) { return trouble }
  expect referee.broken_rule(text, planned) is none
  none
}

// The dance has to be accepted, and to keep every rule.
pub fn expect_skated(text: Str) { expect trouble_of(text) is none }
