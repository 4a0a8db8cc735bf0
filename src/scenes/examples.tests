// The owner's worked examples, each of which takes one archive through several commands.
import io
import server/scenarios { CommandResult, main_host, run_command, write_file }
import ./answers {
  Counts, Wanted, copied, in_doubt, not_forgotten, not_versions, refusal, report_of,
}
import ./machine { edit_file, run_harmlessly, succeed, version_contents, with_holdout }
import ./manifests { make_recordings, rows_of, rows_without, write_manifest }

const four_drives = """
  a1.mp4,a,log-a,0,99,O'Neil St,2027-01-04,no,no,no
  a2.mp4,a,log-a,100,199,Elm Street,2027-01-04,no,no,no
  a3.mp4,a,log-a,200,299,Elm Street,2027-01-04,no,no,no
  a4.mp4,a,log-a,300,399,Elm Street,2027-01-04,no,no,no
  a5.mp4,a,log-a,400,499,Elm Street,2027-01-04,no,no,no
  a6.mp4,a,log-a,500,599,Elm Street,2027-01-04,no,no,no
  b1.mp4,b,log-b,0,99,Oak Road,2027-01-04,no,no,no
  c1.mp4,c,log-c,0,99,Pine Hill,2027-01-04,no,no,no
  d1.mp4,d,log-d,0,99,Mill Lane,2027-01-04,no,no,no
  d2.mp4,d,log-d,100,199,Quay Side,2027-01-04,no,no,no
  """

test "four drives go through a corrected street, a twin and a copy" with scenarios {
  with_holdout(() => {
    make_recordings(four_drives.lines())
    write_file("rec/a6.mp4", "header only\n")
    write_manifest(four_drives.lines())
    expect succeed("init sets") == ""
    expect succeed("update sets rec --test 40")
      == report_of([[6, 0, 0, 0], [4, 0, 0, 0], [0, 0, 0, 0]], Wanted { test: 40 }, missed: 0)

    corrected = four_drives.replace("Pine Hill", "Ó’Neil St.")
    rows = corrected.lines()
    write_manifest(rows[8..] + [rows[7], rows[6]] + rows[..6])
    expect run_command("check sets rec")
      == CommandResult { exit_code: 1, stdout: "manifest changed: c1.mp4\n" }
    expect succeed("update sets rec")
      == report_of([[6, 0, 0, 0], [3, 0, 0, 0], [1, 0, 0, 0]], Wanted { test: 40 }, missed: 1)

    write_file("rec/twin.mp4", "header only\n")
    write_manifest(
      rows[..5] + rows[6..] + ["twin.mp4,b,log-b,100,199,Oak Road,2027-01-04,no,no,no"]
    )
    expect run_command("update sets rec") == in_doubt([("twin.mp4", "a6.mp4")])
    write_manifest(rows + ["twin.mp4,b,log-a,510,599,Oak Road,2027-01-04,no,no,no"])
    expect succeed("update sets rec")
      == report_of([[7, 0, 0, 0], [2, 0, 0, 0], [2, 0, 0, 0]], Wanted { test: 40 }, missed: 1)

    main_host().run_function(() => io.save("sets/development/look.mp4", "video d1\n"))
    expect run_command("update sets rec") == copied([("development/look.mp4", "d1.mp4")])
    expect succeed("why sets d2.mp4")
      == "d2.mp4: quarantine\n  related to development/d1.mp4: drive d\n"
  })
}

const rainy_drives = """
  a1.mp4,a,log-a,0,99,Elm Street,2027-01-04,yes,no,no
  a2.mp4,a,log-a,100,199,Elm Street,2027-01-04,yes,no,no
  a3.mp4,a,log-a,200,299,Elm Street,2027-01-04,yes,no,no
  a4.mp4,a,log-a,300,399,Elm Street,2027-01-04,no,no,no
  a5.mp4,a,log-a,400,499,Elm Street,2027-01-04,no,no,no
  a6.mp4,a,log-a,500,599,Elm Street,2027-01-04,no,no,no
  b1.mp4,b,log-b,0,99,Oak Road,2027-01-04,no,no,no
  c1.mp4,c,log-c,0,99,Pine Hill,2027-01-04,no,no,no
  d/1.mp4,d,log-d,0,99,Mill Lane,2027-01-04,yes,no,no
  d/2.mp4,d,log-d,100,199,Quay Side,2027-01-04,yes,yes,no
  d/3.mp4,d,log-d,200,299,Quay Side,2027-01-04,no,no,no
  """

test "a version loses a clip for each reason, and gets two of them back" with scenarios {
  with_holdout(() => {
    rows = rainy_drives.lines()
    make_recordings(rows)
    write_manifest(rows[..10])
    expect succeed("init sets") == ""
    expect succeed("update sets rec --test 40")
      == report_of([[6, 3, 0, 0], [4, 2, 1, 0], [0, 0, 0, 0]], Wanted { test: 40 }, missed: 2)
    expect succeed("freeze sets rec v1") == "v1: 4 of 4 clips, 2 rain, 1 dark, 0 crowd\n"

    write_file("rec/d/1.mp4", "video d/1, with faces blurred\n")
    write_manifest(rows_without(rainy_drives, "b1"))
    edit_file("rec/clips.csv", "Pine Hill", "Elm Street")
    expect run_command("freeze sets rec v2") == CommandResult {
      exit_code: 1,
      stdout: """
        manifest changed: b1.mp4
        manifest changed: c1.mp4
        manifest changed: d/3.mp4
        recording changed or gone: d/1.mp4

        """,
    }

    expect succeed("update sets rec")
      == report_of(
        [[6, 3, 0, 0], [3, 2, 1, 0], [1, 0, 0, 0]],
        Wanted { test: 40 },
        missed: 5,
        versions: ["v1: 1 of 4 clips, 1 rain, 1 dark, 0 crowd"],
      )
    expect run_command("lost sets v1") == CommandResult {
      exit_code: 1,
      stdout: """
        v1: 1 of 4 clips, 1 rain, 1 dark, 0 crowd
        unlisted: b1.mp4
        withdrawn: c1.mp4
        replaced: d/1.mp4

        """,
    }

    write_file("rec/d/1.mp4", "video d/1\n")
    write_manifest(rows)
    edit_file("rec/clips.csv", "Oak Road,2027-01-04,no,no,no", "Oak Road,2027-01-04,no,no,yes")
    expect succeed("update sets rec")
      == report_of(
        [[6, 3, 0, 0], [4, 2, 1, 1], [1, 0, 0, 0]],
        Wanted { test: 40 },
        missed: 4,
        versions: ["v1: 3 of 4 clips, 2 rain, 1 dark, 1 crowd"],
      )
    expect version_contents("v1") == "b1.mp4 d/1.mp4 d/2.mp4"
    expect run_command("freeze sets rec v1") == refusal("there's already a version called v1")
  })
}

const fogged_drives = """
  a1.mp4,a,log-a,0,99,Elm Street,2027-01-04,yes,no,no
  a2.mp4,a,log-a,100,199,Elm Street,2027-01-04,no,no,no
  b1.mp4,b,log-b,0,99,Oak Road,2027-01-04,yes,no,no
  b2.mp4,b,log-b,100,199,Pine Hill,2027-01-04,no,no,no
  b3.mp4,b,log-b,200,299,Pine Hill,2027-01-04,no,no,no
  a3.mp4,a,log-a,200,299,Pine Hill,2027-01-04,no,no,no
  """

test "two fogged clips are forgotten, and their street no longer costs a new clip" with scenarios {
  with_holdout(() => {
    rows = fogged_drives.lines()
    make_recordings(rows)
    write_manifest(rows[..5])
    expect succeed("init sets") == ""
    expect succeed("update sets rec --test 60")
      == report_of([[2, 1, 0, 0], [3, 1, 0, 0], [0, 0, 0, 0]], Wanted { test: 60 }, missed: 2)
    expect succeed("freeze sets rec v1") == "v1: 3 of 3 clips, 1 rain, 0 dark, 0 crowd\n"

    write_manifest(rows[..3])
    expect succeed("update sets rec")
      == report_of(
        [[2, 1, 0, 0], [1, 1, 0, 0], [0, 0, 0, 0]],
        Wanted { test: 60 },
        missed: 3,
        versions: ["v1: 1 of 3 clips, 1 rain, 0 dark, 0 crowd"],
      )
    expect run_harmlessly("forget sets b2.mp4 b1.mp4")
      == not_forgotten(["b1.mp4: the last update listed it"])
    expect succeed("forget sets b3.mp4 b2.mp4 b3.mp4") == "forgotten: b2.mp4\nforgotten: b3.mp4\n"

    write_manifest([rows[0], rows[1], rows[5], rows[2]])
    expect succeed("update sets rec")
      == report_of(
        [[3, 1, 0, 0], [1, 1, 0, 0], [0, 0, 0, 0]],
        Wanted { test: 60 },
        missed: 3,
        versions: ["v1: 1 of 3 clips, 1 rain, 0 dark, 0 crowd"],
      )
    expect run_command("lost sets v1") == CommandResult {
      exit_code: 1,
      stdout: "v1: 1 of 3 clips, 1 rain, 0 dark, 0 crowd\nunlisted: b2.mp4\nunlisted: b3.mp4\n",
    }
  })
}

const izmir_drives = """
  a.mp4,\u{130}\u{307}zmir,log-a,0,99,Ash Lane,2027-01-04,no,no,no
  b.mp4,\u{130}\u{307}zmir,log-b,0,99,Fir Walk,2027-01-04,no,no,no
  d.mp4,d,log-d,0,99,Elm Street,2027-01-04,no,no,no
  t.mp4,t,log-t,0,99,Oak Road,2027-01-04,yes,no,no
  t2.mp4,t,log-t,50,199,Oak Road,2027-01-04,yes,no,no
  u.mp4,u,log-u,0,99,Pine Hill,2027-01-04,yes,no,no
  u2.mp4,u,log-u,100,199,Pine Hill,2027-01-04,yes,no,no
  v.mp4,v,log-v,0,99,Birch Way,2027-01-04,yes,no,no
  x.mp4,v,log-x,0,99,Elm Street,2027-01-04,no,no,no
  y.mp4,y,log-x,10,99,Cedar Row,2027-01-04,no,no,no
  """

test "a dotted drive, two overwritings, a bridge's copy and an older ledger come in turn"
    with scenarios {
  with_holdout(() => {
    make_recordings(rows_without(izmir_drives, "x y"))
    write_manifest(rows_of(izmir_drives, "a d t t2 u u2 v"))
    expect succeed("init sets") == ""
    expect succeed("update sets rec --test 71 --rain 100") == report_of(
      [[2, 0, 0, 0], [5, 5, 0, 0], [0, 0, 0, 0]],
      Wanted { test: 71, rain: 100 },
      missed: 1,
    )
    expect succeed("freeze sets rec v1") == "v1: 5 of 5 clips, 5 rain, 0 dark, 0 crowd\n"

    write_manifest(rows_of(izmir_drives, "b d t t2 u u2 v"))
    expect succeed("update sets rec --test 100")
      == report_of(
        [[2, 0, 0, 0], [5, 5, 0, 0], [0, 0, 0, 0]],
        Wanted { test: 100, rain: 100 },
        missed: 2,
        versions: ["v1: 5 of 5 clips, 5 rain, 0 dark, 0 crowd"],
      )

    write_file("rec/d.mp4", "video t\n")
    write_manifest(rows_of(izmir_drives, "b d t2 u u2 v"))
    expect succeed("update sets rec")
      == report_of(
        [[2, 0, 0, 0], [3, 3, 0, 0], [1, 1, 0, 0]],
        Wanted { test: 100, rain: 100 },
        missed: 2,
        versions: ["v1: 3 of 5 clips, 3 rain, 0 dark, 0 crowd"],
      )

    write_file("rec/b.mp4", "video u\n")
    report = succeed("update sets rec")
    expect report
      == report_of(
        [[3, 1, 0, 0], [1, 1, 0, 0], [2, 2, 0, 0]],
        Wanted { test: 100, rain: 100 },
        missed: 2,
        versions: ["v1: 1 of 5 clips, 1 rain, 0 dark, 0 crowd"],
      )

    for clip in ["x", "y"] { write_file("rec/{clip}.mp4", "video x\n") }
    write_manifest(rows_of(izmir_drives, "b d t2 u u2 v x y"))
    expect succeed("update sets rec") == report.replace("quarantine       2", "quarantine       4")

    write_file(
      "sets/ledger.json",
      `{"goals":{"test":20.0,"tolerance":2.0},"clips":{},"places":{},"fingerprints":{},"versions":{}}`,
    )
    expect run_harmlessly("update sets rec") == not_versions(["frozen/v1"])
  })
}

// The clip a2.mp4 has two rows, and the last column is one that the program doesn't know.
const noted_drives = """
  file,drive,source,first_frame,last_frame,street,day,rain,dark,crowd,note
  a1.mp4,a,log-a,0,99,Elm Street,2027-01-04,yes,no,no,
  a2.mp4,a,log-a,100,199,Elm Street,2027-01-04,no,no,no,
  a2.mp4,a,log-a,200,299,Oak Road,2027-01-05,false,TRUE,false,"turns a corner, after midnight"
  b1.mp4,b,log-b,0,99,oak road,2027-01-05,0,0,0,empty
  c1.mp4,c,log-c,0,99,Oak Road,2027-01-04,1,0,0,empty

  """

const later_rows = """
  x.mp4,c,log-a,299,399,Pine Hill,2027-01-04,no,no,no,
  y.mp4,y,log-y,0,99,Pine Hill,2027-01-04,no,no,no,
  z.mp4,c,log-c,100,199,Mill Lane,2027-01-04,no,no,yes,

  """

// All those rows again, reordered, respelled and cut up.
const rewritten_drives = """
  file,drive,source,first_frame,last_frame,street,day,rain,dark,crowd,note
  z.mp4,c,log-c,100,199,Mill Lane,2027-01-04,no,no,yes,
  y.mp4,y,log-y,0,99,Pine-Hill,2027-01-04,no,no,no,
  x.mp4,c,log-a,299,399,Pine-Hill,2027-01-04,no,no,no,
  c1.mp4,c,log-c,0,99,Oak Road,2027-01-04,1,0,0,empty
  b1.mp4,b,log-b,0,99,oak road,2027-01-05,0,0,0,empty
  a2.mp4,a,log-a,200,299,Oak Road,2027-01-05,false,TRUE,false,"turns a corner, after midnight"
  a2.mp4,a,log-a,100,199,ELM  street,2027-01-04,no,no,no,
  a1.mp4,A,log-a,50,99,Elm Street,2027-01-04,no,no,no,
  a1.mp4,a,LOG-A,0,49,Elm Street,2027-01-04,true,no,no,

  """

test "a dry run, a bridge by one frame, a bad row and a rewritten manifest come in turn"
    with scenarios {
  with_holdout(() => {
    for clip in ["a1", "a2", "x", "y", "z"] { write_file("rec/{clip}.mp4", "video {clip}\n") }
    for clip in ["b1", "c1"] { write_file("rec/{clip}.mp4", "") }
    write_file("rec/clips.csv", noted_drives)
    expect succeed("init sets") == ""

    trees: [Counts; 3] = [[3, 1, 1, 0], [1, 1, 0, 0], [0, 0, 0, 0]]
    expect succeed("update sets rec --test 25 --dark 30 --tolerance 12.5 --dry-run")
      == report_of(trees, Wanted { test: 25, dark: 30, tolerance: 12.5 }, missed: 3)
    expect run_command("why sets c1.mp4") == refusal("there's no clip called c1.mp4")
    wanted = Wanted { test: 25, tolerance: 25 }
    expect succeed("update sets rec --test 25 --tolerance 25")
      == report_of(trees, wanted, missed: 1)

    write_file("rec/clips.csv", noted_drives + later_rows)
    report = report_of([[3, 1, 1, 0], [3, 1, 0, 1], [1, 0, 0, 0]], wanted, missed: 0)
    expect succeed("update sets rec") == report
    expect succeed("why sets x.mp4") == """
      x.mp4: quarantine
        related to development/a2.mp4: overlaps its frames 200 to 299 of log-a
        related to test/c1.mp4: drive c
        related to test/y.mp4: pine hill on 2027-01-04
        related to test/z.mp4: drive c

      """

    edit_file("rec/clips.csv", "log-y,0,99", "log-y,100,99")
    expect run_harmlessly("update sets rec --test 50")
      == refusal("clips.csv: line 8: first_frame must be from 0 to last_frame")

    write_file("rec/clips.csv", rewritten_drives)
    expect succeed("check sets rec") == report
  })
}
