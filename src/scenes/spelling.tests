// However a drive or a street is spelled, it's on only one side.
import unicode
import server/scenarios { CommandResult, run_command, write_file }
import ./machine { edit_file, saved_ledger, succeed, tree_contents }
import ./manifests { record }
import ./setups { with_sets }

test "punctuation, spaces and accents don't put a street on both sides" with scenarios {
  with_sets(() => {
    (one, other) = each(
      ("O'Neil St", "O’Neil St."),
      ("Rue de l'Église", "Rue de l'Eglise"),
      ("Saint-Denis", "Saint Denis"),
    )

    record("a b c")
    edit_file("rec/clips.csv", "9,a,", "9,{one},")
    edit_file("rec/clips.csv", "9,c,", "9,{other},")
    _ = succeed("update sets rec")
    expect tree_contents() == ["a c", "b", ""]
    expect succeed("why sets c")
      == "c: development\n  related to development/a: {unicode.lower(one)} on 2027-01-04\n"
  })
}

test "a drive with a doubly dotted İ passes check, and binds its relatives once it's unlisted"
    with scenarios {
  with_sets(() => {
    drive = "\u{130}\u{307}zmir"
    record("a b c")
    edit_file("rec/clips.csv", "c,c,c,", "c,{drive},c,")
    expect succeed("update sets rec --test 0") == succeed("check sets rec")

    // An older program saved it with one dot too many.
    if each(false, true) {
      saved = saved_ledger()
      write_file("sets/ledger.json", saved.replace("izmir", "i\u{307}zmir"))
    }

    record("a b d")
    edit_file("rec/clips.csv", "d,d,d,", "d,{drive},d,")
    _ = succeed("update sets rec --test 100")
    expect tree_contents() == ["a d", "b", ""]
  })
}

test "a street that an older program saved in another spelling still binds its relatives"
    with scenarios {
  with_sets(() => {
    saved = saved_ledger()
    write_file("sets/ledger.json", saved.replace(`"visit":["a"`, "\"visit\":[\"ı\u{200b}\""))
    record("b i")
    _ = succeed("update sets rec")
    expect tree_contents() == ["i", "b", ""]
  })
}

test "a leak that an older program saved fails check, until an update withdraws the test clip"
    with scenarios {
  with_sets(() => {
    listed = each("a b", "a", "b", "")
    record(listed)
    _ = succeed("update sets rec")
    edit_file(
      "sets/ledger.json",
      `{"visit":["a"`,
      `{"visit":["o'neil","2027-01-04"]},{"visit":["a"`,
    )
    edit_file(
      "sets/ledger.json",
      `{"visit":["b"`,
      `{"visit":["ó neil","2027-01-04"]},{"visit":["b"`,
    )
    expect run_command("check sets rec")
      == CommandResult { exit_code: 1, stdout: "related to development: b\n" }

    expect succeed("update sets rec") == succeed("check sets rec")
    expect succeed("why sets b").contains(": quarantine\n")
  })
}
