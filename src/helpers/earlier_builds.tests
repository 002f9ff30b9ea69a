// The data that earlier builds saved, which has to go on opening. Each folder in test/ was written
// by the last build that lacked what it's named for, and each test says what's in its own.
import server/scenarios { wait }
import ../main { play_on }

pub const before_reasons = embed "../../test/before_reasons/"
pub const before_checks = embed "../../test/before_checks/"
pub const before_handovers = embed "../../test/before_handovers/"
pub const before_spaces = embed "../../test/before_spaces/"
pub const before_order = embed "../../test/before_order/"

// Starts the server on one of those, and runs a scene two days later.
pub fn play_after_upgrade(saved: [(Str, [u8])], scene: fn()) {
  paths = saved.map(((name, _)) => "data/{name}")
  play_on(List.filled_by(saved.size, i => (paths[i][..], saved[i].1)), () => {
    wait(48h)  // A scene repeats the idempotency keys that are in those files, which last a day.
    scene()
  })
}
