// The sets that most tests start from.
import server/scenarios { write_file }
import ./machine { succeed, with_holdout }
import ./manifests { record, write_manifest }

// Starts with "a" in development and "b" in test. Any clip that's free to will go to test.
pub fn with_sets(scene: fn()) {
  with_holdout(() => {
    _ = succeed("init sets")
    record("a")
    _ = succeed("update sets rec --test 0")
    record("a b")
    _ = succeed("update sets rec --test 100")
    scene()
  })
}

// Starts with "a" in development, and "b" and "x/c" in test and in the version v1.
pub fn with_version(scene: fn()) {
  with_sets(() => {
    record("a b x/c")
    _ = succeed("update sets rec")
    expect succeed("freeze sets rec v1") == "v1: 2 of 2 clips, 0 rain, 0 dark, 0 crowd\n"
    scene()
  })
}

pub const three_drives = """
  d,d,log-d,0,99,Elm Street,2027-01-04,no,no,no
  t,t,log-t,0,99,Oak Road,2027-01-04,no,no,no
  t2,t,log-t,50,199,Oak Road,2027-01-04,no,no,no
  tue/t,u,log-u,0,99,Pine Hill,2027-01-04,no,no,no
  u2,u,log-u,100,199,Pine Hill,2027-01-04,no,no,no
  """

// Starts with "d" in development. The other two drives are in test, and in the version v1.
pub fn with_drives(scene: fn()) {
  with_holdout(() => {
    rows = three_drives.lines()
    for row in rows {
      write_file("rec/{row.cut(',').0}", "video of {row.cut(',').0}")
    }

    _ = succeed("init sets")
    write_manifest(rows[..1])
    _ = succeed("update sets rec --test 0")
    write_manifest(rows)
    _ = succeed("update sets rec --test 100")
    _ = succeed("freeze sets rec v1")
    scene()
  })
}
