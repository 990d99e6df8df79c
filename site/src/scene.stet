// What the page shows at one moment. A strike is settled at once, and then shown as a run of
// scenes.
import ./rules/cave { Cave }
import ./rules/collapse { Change, is_change, is_unsupported }
import ./rules/game { Game, is_strike }
import ./rules/grid { Spot }

pub data Scene {
  cave: Cave,
  // What has just happened, and the tiles that will fall in the next wave.
  change: Change = Change { fallen: [], heaps: [], snapped: [] },
  trembling: List<Spot> = [],
  wave: Int = 0,
}

// A strike's scenes, which are one for the blow and one for each wave, and what it did in all.
pub data Replay { scenes: List<Scene>, total: Change }

// Knocks a pillar out, and returns what the player is to see of it.
pub fn strike_and_replay(edit game: Game, pillar: Spot) -> Replay {
  spec before = old game.cave
  claim succeeds == (old game.outcome() == :playing and before.tiles[pillar].is_pillar())
  claim if fails {
    identical(game, old game)
  } else {
    game.strikes_left == old game.strikes_left - 1
  }

  claim if succeeds {
    any stages: [Cave] {
      is_strike(before, pillar, stages, game.cave) and shows(before, stages, result.scenes)
    }
  }

  // The report counts each tile that fell, and no wave in which nothing did.
  claim if succeeds { is_change(before, game.cave, result.total) }
  claim if succeeds {
    every wave in 1..result.scenes.size { not result.scenes[wave].change.fallen.is_empty() }
  }

  start = game.cave
  stages = game.strike(pillar)
  Replay { scenes: of_strike(start, stages), total: collapse.change_between(start, game.cave) }
}

// Each stage has one scene, in which what's new comes down, and just the unsupported tiles tremble.
spec fn shows(before: Cave, stages: [Cave], scenes: [Scene]) -> Bool {
  scenes.size == stages.size and every i, scene in scenes {
    scene.wave == i
      and identical(scene.cave, stages[i])
      and is_change(if i == 0 { before } else { stages[i - 1] }, stages[i], scene.change)
      and every spot: Spot { scene.trembling.has(spot) == is_unsupported(stages[i], spot) }
  }
}

fn of_strike(before: Cave, stages: [Cave]) -> List<Scene> {
  List.filled_by(stages.size, wave => {
    cave = stages[wave]
    Scene {
      cave,
      change: collapse.change_between(if wave == 0 { before } else { stages[wave - 1] }, cave),
      trembling: collapse.change_between(cave, stages.get(wave + 1) else cave).fallen,
      wave,
    }
  })
}
