// What can be learned about one tile without touching it.
import ./rules/cave { Cave, span }
import ./rules/collapse { Change, is_next_wave }
import ./rules/game { Game, lacks_only }
import ./rules/grid { Spot }
import ./rules/support { has_path_within, is_path }

pub data Survey {
  spot: Spot,
  // The path to the tile's support, or none for a skylight, or for a draft's roof that has none.
  path: List<Spot>?,
  // For a pillar that can be struck, the first wave. Later waves are left for the player to
  // foresee.
  forecast: Change?,
}

pub fn of(game: Game, spot: Spot) -> Survey {
  claim result.spot == spot and result.path == game.inspect(spot)
  claim (result.forecast is none)
    == not (game.outcome() == :playing and game.cave.tiles[spot].is_pillar())
  claim if result.forecast is some(change) {
    any struck: Cave {
      lacks_only(game.cave, struck, spot) and is_next_wave(struck, change)
    }
  }

  Survey { spot, path: game.inspect(spot), forecast: forecast(game, spot) }
}

pub fn of_draft(cave: Cave, spot: Spot) -> Survey {
  claim result.spot == spot and result.forecast is none
  claim (result.path is none) == not has_path_within(cave, spot, span)
  claim if result.path is some(path) { is_path(cave, spot, path) and path.size <= span + 1 }

  Survey { spot, path: support.path_to_support(cave, spot), forecast: none }
}

fn forecast(game: Game, pillar: Spot) -> Change? {
  var trial = game
  stages = trial.strike(pillar) catch _ { return none }
  collapse.change_between(stages[0], stages.get(1) else stages[0])
}
