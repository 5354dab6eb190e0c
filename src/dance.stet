// What a world builder asks for: a pond with its lights, and skaters with routes on one shared
// clock.
import ./coils { Coil, CoilSet }
import ./geometry { Axis, Point, unit }
import ./pond { Pond }
import ./route { Leg, Route, Time }

pub type Coat = red | orange | yellow | green | blue | purple | pink | black

// A `skater` line of the dance file, which says where that skater should be. That place is its
// mark, and follows its route `ahead` of the clock, moved by `shift`. Where it really is on the ice
// is an ice.Skater, and how it's drawn is an animation.Figure. Lists of all three are in one order.
pub data Dancer {
  name: Text,
  coat: Coat,
  route: Frozen<Route>,
  ahead: Time,
  shift: Point,
  party: Size?,  // A position in the dance's parties.
}

// Dancers whose `ahead` may be changed, all by one amount.
pub data Party { leader: Text, leeway: Time }

// Every route's lap divides the length, so they all close together.
pub data Dance {
  pond: Pond,
  lights: CoilSet,  // The coils that have a light over them.
  dancers: List<Dancer>,
  parties: List<Party>,
  length: Time,
}

// Returns where the dancer should be at a time on the dance's clock.
pub fn Dancer.mark(self, time: Int) -> Point {
  claim result.x == @place(time, :x) and result.y == @place(time, :y)

  @route.at(time + @ahead).plus(@shift)
}

pub spec fn Dancer.place(self, time: Int, axis: Axis) -> Int {
  @route.place(time + @ahead, axis) + @shift.along(axis)
}

pub fn Dancer.odometer(self, time: Int) -> Int { @route.odometer(time + @ahead) }

pub fn Dancer.leg(self, time: Int) -> Leg { @route.leg(time + @ahead) }

// Returns the dancer that much further ahead, with its `ahead` brought within its lap.
pub fn Dancer.moved_by(self, change: Int) -> Dancer {
  Dancer { ..self, ahead: (@ahead + change).floor_mod(@route.lap) }
}

// Two dancers on one route skate the same path, exactly as far apart in time as they were asked
// to.
pub proof fn partners_keep_their_lead(leader: Dancer, follower: Dancer, time: Time) {
  require identical(leader.route, follower.route), leader.ahead >= follower.ahead
  claim if leader.mark(time) returns first {
    if follower.mark(time + leader.ahead - follower.ahead) returns second {
      first.x - leader.shift.x == second.x - follower.shift.x
        and first.y - leader.shift.y == second.y - follower.shift.y
    }
  }
}

// Returns the coil that the dancer starts and ends on, which is the nearest to its first mark.
pub fn Dancer.home(self, pond: Pond) -> Coil { @nearest_coil(0, pond) }

pub fn Dancer.nearest_coil(self, time: Int, pond: Pond) -> Coil {
  place = @mark(time)
  Coil {
    column: (place.x + unit / 2).floor_div(unit).clamp(0, pond.columns - 1),
    row: (place.y + unit / 2).floor_div(unit).clamp(0, pond.rows - 1),
  }
}
