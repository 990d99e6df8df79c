// What can be learned about one tile without touching it.
import ./rules/cave { Cave }
import ./rules/collapse { Change, is_next_wave }
import ./rules/game { Game, lacks_only }
import ./rules/grid { Spot }

pub data Survey {
  spot: Spot,
  // The path to the tile's support, or none for a skylight.
  path: List<Spot>?,
  // For a pillar that can be struck, the first wave. Later waves are left for the player to
  // foresee.
  forecast: Change?,
}

pub fn of(game: Game, spot: Spot) -> Survey {
  claim result.spot == spot and result.path == game.inspect(spot)
  claim (result.forecast is none)
    == not (game.outcome() == :playing and game.cave.tiles[spot].is_pillar())
  claim if result.forecast is some(change) {
    any struck: Cave {
      lacks_only(game.cave, struck, spot) and is_next_wave(struck, change)
    }
  }

  Survey { spot, path: game.inspect(spot), forecast: forecast(game, spot) }
}

fn forecast(game: Game, pillar: Spot) -> Change? {
  var trial = game
  stages = trial.strike(pillar) catch _ { return none }
  collapse.change_between(stages[0], stages.get(1) else stages[0])
}
