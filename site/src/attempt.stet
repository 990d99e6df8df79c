// A cave and the strikes that have been made in it, which is all that it takes to come back to it.
import ./caves/levels { Level }
import ./caves/wild
import ./rules/game { Game }
import ./rules/grid { Spot }
import ./rules/solver { after_strike }
import ./scene { Replay, strike_and_replay }

// What a cave can be made again from.
pub type Origin = charted(levels.Number) | wild(wild.Seed)

pub type Attempt {
  pub readonly origin: Origin,
  pub readonly level: Level,
  pub readonly strikes: List<Spot>,
  pub readonly game: Game,
}
  // Every attempt is in one of the game's own caves, at the position that its strikes lead to.
  claim level_of(@origin) == @level
  claim after_strikes(@level.start, @strikes) == @game

fn level_of(origin: Origin) -> Level? {
  match origin {
    :charted(number) => levels.load(number)
    :wild(seed) => wild.attempt(seed)
  }
}

// The game after some strikes, or none if the rules refuse any of them.
spec fn after_strikes(start: Game, strikes: [Spot]) -> Game? {
  last = strikes.last() else return start
  after_strike(try after_strikes(start, strikes[..strikes.size - 1]), last)
}

fn play_out(start: Game, strikes: [Spot]) -> Game? {
  claim result == after_strikes(start, strikes)

  var game = copy start
  for pillar in strikes { game = try after_strike(game, pillar) }
  game
}

// Returns none for a seed that gives no wild cave.
pub fn Attempt.begin(origin: Origin) -> Attempt? {
  level = try level_of(origin)
  Attempt { origin, strikes: [], game: level.start, level }
}

pub fn Attempt.charted(number: levels.Number) -> Attempt {
  Attempt.begin(:charted(number)) else panic("every number has a cave")
}

pub fn Attempt.strike(edit self, pillar: Spot) -> Replay {
  claim @origin == old @origin
  claim @strikes == if succeeds { old @strikes + [pillar] } else { old @strikes }

  replay = strike_and_replay(edit @game, pillar)
  @strikes.push(pillar)
  replay
}

// Takes back all but the first `count` strikes.
pub fn Attempt.rewind(edit self, count: Size) {
  require count <= @strikes.size
  claim @origin == old @origin and @strikes == (old @strikes)[..count]

  @strikes.truncate(count)
  @game = play_out(@level.start, @strikes) else panic("these strikes were allowed before")
}
