// Why a dance can't be skated, in the words of its refusal.
import ./dance { Dance }
import ./lag { Lag }
import ./route { Time, seconds_text }

pub data Trouble { time: Time, cause: Cause }
pub type Cause = collision(Text, Text) | too_close(Text, Text) | off_pond(Text) | too_abrupt(Text)

pub fn Trouble.of_collision(first: Int, second: Int, dance: Dance, time: Time) -> Trouble {
  Trouble { time, cause: :collision(dance.dancers[first].name, dance.dancers[second].name) }
}

pub fn Trouble.of_lag(lag: Lag, dance: Dance, time: Time) -> Trouble {
  name = dance.dancers[lag.index].name
  cause: Cause = match lag.obstacle {
    :neighbor(other) => :too_close(name, dance.dancers[other].name)
    :edge => :off_pond(name)
    :leap => :too_abrupt(name)
  }

  Trouble { time, cause }
}

pub fn Trouble.message(self) -> Text {
  what = match @cause {
    :collision(name, other) => "{name} and {other} would bump into each other"
    :too_close(name, other) =>
      "{name} is too close to {other} for any coil to pull just one of them"
    :off_pond(name) => "{name}'s route curves off the pond"
    :too_abrupt(name) => "{name}'s route moves too abruptly to follow"
  }

  "at {seconds_text(@time)}, {what}"
}
