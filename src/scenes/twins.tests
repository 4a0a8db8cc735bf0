// Listed files with the bytes of a development clip, which may be that clip or failed recordings.
import server/scenarios { read_file, remove_file, run_command, write_file }
import ../samples { Sample }
import ./answers { in_doubt }
import ./machine { edit_file, rename_recording, succeed, tree_contents, with_holdout }
import ./manifests { record, write_manifest }
import ./setups { with_sets }

test "a development clip is still known under another name and description" with scenarios {
  with_sets(() => {
    remove_file("rec/a")
    write_file("rec/z", "video of a")
    record("b z")
    _ = succeed("update sets rec")
    expect tree_contents() == ["z", "b", ""]
  })
}

// Its new name says that "a" was also recorded on the street of "b".
test "a development clip that's renamed and corrected at once withdraws its relatives"
    with scenarios {
  with_sets(() => {
    rename_recording("a", "ab")
    record("ab b")
    edit_file("rec/clips.csv", "ab,0,9", "a,0,9")
    _ = succeed("update sets rec")
    expect tree_contents() == ["ab", "", "b"]
  })
}

test "identical failed recordings stop the update, and cost no test drive" with scenarios {
  with_sets(() => {
    for name in ["ax", "by", "bz"] { write_file("rec/{name}", "header only") }
    record("a ax b")
    _ = succeed("update sets rec")
    before = read_file("sets/ledger.json")

    record(each("a b by bz", "a ax b by bz"))
    expect run_command("update sets rec {each("--test 5", "--dry-run")}")
      == in_doubt([("by", "ax"), ("bz", "ax")])
    expect read_file("sets/ledger.json") == before
    expect tree_contents() == ["a ax", "b", ""]

    record("a b")
    _ = succeed("update sets rec")
    expect tree_contents() == ["a", "b", ""]
  })
}

test "of several twins, the one that became known last is named" with scenarios {
  with_sets(() => {
    for name in ["ay", "ax", "bz"] { write_file("rec/{name}", "header only") }
    record("a ay ax b")
    _ = succeed("update sets rec")
    record("a ax ay b bz")
    expect run_command("update sets rec") == in_doubt([("bz", "ax")])
  })
}

test "a real copy stops the update, and with its twin's frames withdraws its relatives"
    with scenarios {
  with_sets(() => {
    write_file("rec/bz", "video of a")
    record("a b bz")
    expect run_command("update sets rec") == in_doubt([("bz", "a")])

    edit_file("rec/clips.csv", "bz,0,9", "a,9,20")
    _ = succeed("update sets rec")
    expect tree_contents() == ["a bz", "", "b"]
  })
}

test "a file with a development clip's bytes is that clip just if they've shared a frame" (
  seen: (Sample, Sample),
  held_out: Sample,
  twin: Sample,
  is_seen_listed: Bool,
) with scenarios {
  if held_out.is_related_to(seen.0) or held_out.is_related_to(seen.1) { return }
  with_holdout(() => {
    for (name, bytes) in [("a", "one"), ("b", "other"), ("c", "one")] {
      write_file("rec/{name}", bytes)
    }

    _ = succeed("init sets")
    write_manifest([seen.0.row("a")])
    _ = succeed("update sets rec --test 0")
    rows = [seen.1.row("a"), held_out.row("b"), twin.row("c")]
    write_manifest(rows[..2])
    _ = succeed("update sets rec --test 100")

    write_manifest(rows[if is_seen_listed { 0 } else { 1 }..])
    development = if is_seen_listed { "a c" } else { "c" }
    if not twin.is_related_to(held_out) {
      _ = succeed("update sets rec")
      expect tree_contents() == [development, "b", ""]
    } else if twin.shares_frame_with(seen.0) or twin.shares_frame_with(seen.1) {
      _ = succeed("update sets rec")
      expect tree_contents() == [development, "", "b"]
    } else {
      expect run_command("update sets rec") == in_doubt([("c", "a")])
      expect tree_contents() == ["a", "b", ""]
    }
  })
}

test "empty files aren't twins" with scenarios {
  with_sets(() => {
    for name in ["ax", "z"] { write_file("rec/{name}", "") }
    record("ax z")
    _ = succeed("update sets rec")
    expect tree_contents() == ["ax", "z", ""]
  })
}
