// Eases each plume toward what the scene asks for, so that it snaps in and unfurls slowly.
import ./scene { Scene }

const seconds_to_duck = 0.13
const seconds_to_unfurl = 0.6

// A new reef is seen undisturbed for a moment, before its first touch.
const opening_seconds = 0.9

// `startled_for` is the seconds since the worm ducked in a replay, and none at any other time.
pub data Motion { age: F64 = 0.0, openness: F64 = 1.0, startled_for: F64? = none }

pub fn advance(motions: [Motion], scene: Scene, seconds: F64) -> List<Motion> {
  List.filled_by(scene.worms.size, worm => {
    last = motions.get(worm) else Motion {}
    age = last.age + seconds
    if scene.worms[worm].plume == :ducked and age > opening_seconds {
      Motion {
        age,
        openness: max(0.0, last.openness - seconds / seconds_to_duck),
        startled_for: if scene.is_replay { (last.startled_for else 0.0) + seconds } else { none },
      }
    } else {
      Motion { age, openness: min(1.0, last.openness + seconds / seconds_to_unfurl) }
    }
  })
}

// How far the plume is out, which slows as it nears the end.
pub fn Motion.extent(self) -> F64 { @openness * (2.0 - @openness) }
