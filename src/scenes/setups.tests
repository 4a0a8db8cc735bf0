// The sets that most tests start from.
import server/scenarios
import ./machine { succeed, with_holdout }
import ./manifests { record }

// Starts with "a" in development and "b" in test. Any clip that's free to will go to test.
pub fn with_sets(scene: fn()) {
  with_holdout(() => {
    _ = succeed("init sets")
    record("a")
    _ = succeed("update sets rec --test 0")
    record("a b")
    _ = succeed("update sets rec --test 100")
    scene()
  })
}

// Starts with "a" in development, and "b" and "x/c" in test and in the version v1.
pub fn with_version(scene: fn()) {
  with_sets(() => {
    record("a b x/c")
    _ = succeed("update sets rec")
    expect succeed("freeze sets rec v1") == "v1: 2 of 2 clips, 0 rain, 0 dark, 0 crowd\n"
    scene()
  })
}
