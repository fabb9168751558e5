// Compares the shortcut with the walk, on one scene.

import ../../limits { Limits, MoveCount }
import ../pickup/attempt { Attempts }
import ../pickup/walk { walk_through }
import ./scenes { Scene }
import ./shortcut { Verdict, shortcut }

fn walk_verdict(edit attempts: Attempts, max_moves: MoveCount) -> Verdict {
  if walk_through(edit attempts, max_moves) is some(found) { :found(found) } else { :no_way }
}

// Given the steps that the walk takes within these limits, the shortcut has to agree with it or be
// unsure: one step short of those, with just those, with each of `other_steps`, and at the limits.
// Returns how it ends at the limits.
pub fn expect_foreseen(scene: Scene, limits: Limits, other_steps: fn(Size) -> List<Size>) -> Text {
  var attempts = Attempts(scene.board, scene.newcomer(), limits.max_steps)
  walked: Verdict? = walk_verdict(edit attempts, limits.max_moves) catch _ { none }
  steps = attempts.meter.spent()
  var all_steps: List<Size> = [max(steps - 1, 0), steps], verdict: Verdict? = none
  all_steps.append(other_steps(steps))
  all_steps.push(limits.max_steps)
  for max_steps in all_steps {
    verdict = shortcut(scene.board, scene.newcomer(), Limits { ..limits, max_steps }) catch _ {
      none
    }

    expect verdict == :unsure or verdict == if max_steps < steps { none } else { walked }
  }

  match verdict {
    some(:unsure) => "unsure"
    some(:no_way) => "no way"
    some(:found(arrangement)) => "{arrangement.moves.size} moved"
    none => "out of steps"
  }
}
