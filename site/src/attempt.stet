// A cave and the strikes that have been made in it, which is all that it takes to come back to it.
import json { Json }
import ./caves/levels { Level }
import ./caves/made
import ./caves/wild
import ./rules/game { Game }
import ./rules/grid { Spot }
import ./rules/solver { after_strike }
import ./scene { Replay, strike_and_replay }

// What a cave can be made again from. The number is a plain Int, so that the saved type doesn't
// depend on the list of caves. The player's own cave and one from a link are each their code.
pub type Origin = charted(Int) | wild(wild.Seed) | made(Text) | shared(Text)
Origin is Json

// An attempt as it's saved. One that's read back may have been changed by hand.
pub data Kept { origin: Origin, strikes: List<Spot> }
Kept is Json

pub type Attempt {
  pub readonly origin: Origin,
  pub readonly level: Level,
  pub readonly strikes: List<Spot>,
  pub readonly game: Game,
}
  // Every attempt is in a cave that the game would offer, at the position that its strikes lead to.
  claim level_of(@origin) == @level
  claim after_strikes(@level.start, @strikes) == @game

fn level_of(origin: Origin) -> Level? {
  match origin {
    :charted(number) => levels.load(try levels.Number.of(number))
    :wild(seed) => wild.generate(seed)
    :made(code) | :shared(code) => made.load(code)
  }
}

// The game after some strikes, or none if the rules refuse any of them.
spec fn after_strikes(start: Game, strikes: [Spot]) -> Game? {
  last = strikes.last() else return start
  after_strike(try after_strikes(start, strikes[..strikes.size - 1]), last)
}

fn play_out(start: Game, strikes: [Spot]) -> Game? {
  claim result == after_strikes(start, strikes)

  var game = copy start
  for pillar in strikes { game = try after_strike(game, pillar) }
  game
}

// Returns none if there's no such cave, as for many seeds.
pub fn Attempt.begin(origin: Origin) -> Attempt? {
  level = try level_of(origin)
  Attempt { origin, strikes: [], game: level.start, level }
}

pub fn Attempt.charted(number: levels.Number) -> Attempt {
  Attempt.begin(:charted(number)) else panic("every number has a cave")
}

pub fn Attempt.strike(edit self, pillar: Spot) -> Replay {
  claim @origin == old @origin
  claim @strikes == if succeeds { old @strikes + [pillar] } else { old @strikes }

  replay = strike_and_replay(edit @game, pillar)
  @strikes.push(pillar)
  replay
}

// Takes back all but the first `count` strikes.
pub fn Attempt.rewind(edit self, count: Size) {
  require count <= @strikes.size
  claim @origin == old @origin and @strikes == (old @strikes)[..count]

  @strikes.truncate(count)
  @game = play_out(@level.start, @strikes) else panic("these strikes were allowed before")
}

pub fn Attempt.kept(self) -> Kept { Kept { origin: @origin, strikes: @strikes } }

// Returns none if there's no such cave, the rules refuse a strike, or there's nothing left to do
// because it was won.
pub fn Attempt.resume(kept: Kept) -> Attempt? {
  claim if result is some(attempt) { attempt.kept() == kept and attempt.game.outcome() != :won }

  level = try level_of(kept.origin)
  game = try play_out(level.start, kept.strikes)
  if game.outcome() == :won { return none }
  Attempt { origin: kept.origin, level, strikes: kept.strikes, game }
}

// What a player counts on: unless it was won, the saved text gives back the very same attempt.
pub proof fn comes_back_as_it_was_left(left: Attempt) {
  claim json.try_decode<Kept>(json.encode(left.kept())) == left.kept()
  claim if Attempt.resume(left.kept()) returns back {
    back == if left.game.outcome() == :won { none } else { some(left) }
  }
}

// However an attempt at a made cave came about, that cave is one that the maker would offer.
pub proof fn a_made_cave_is_sound(attempt: Attempt) {
  require attempt.origin is :made(_) | :shared(_)
  claim made.is_as_promised(attempt.level) and attempt.level.number is none
}
