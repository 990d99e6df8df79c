// What can be learned about one tile without touching it.
import ./rules/collapse { Change }
import ./rules/game { Game }
import ./rules/grid { Spot }

pub data Survey {
  spot: Spot,
  // The path to the tile's support, or none for a skylight.
  path: List<Spot>?,
  // For a pillar that can be struck, the first wave. Later waves are left for the player to
  // foresee.
  forecast: Change?,
}

pub fn of(game: Game, spot: Spot) -> Survey {
  Survey { spot, path: game.inspect(spot), forecast: forecast(game, spot) }
}

fn forecast(game: Game, pillar: Spot) -> Change? {
  var trial = game
  stages = trial.strike(pillar) catch _ { return none }
  collapse.change_between(stages[0], stages.get(1) else stages[0])
}
