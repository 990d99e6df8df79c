// What the page shows at one moment. A strike is settled at once, and then shown as a run of
// scenes.
import ./rules/cave { Cave }
import ./rules/collapse { Change }
import ./rules/grid { Spot }

pub data Scene {
  cave: Cave,
  // What has just happened, and the tiles that will fall in the next wave.
  change: Change = Change { fallen: [], heaps: [], snapped: [] },
  trembling: List<Spot> = [],
  wave: Int = 0,
}

pub fn of_strike(before: Cave, stages: [Cave]) -> List<Scene> {
  List.filled_by(stages.size, wave => {
    cave = stages[wave]
    Scene {
      cave,
      change: collapse.change_between(if wave == 0 { before } else { stages[wave - 1] }, cave),
      trembling: collapse.change_between(cave, stages.get(wave + 1) else cave).fallen,
      wave,
    }
  })
}
