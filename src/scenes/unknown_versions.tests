// No update deletes the links of a version that the ledger lacks.
import io
import tasks
import server/scenarios { main_host, run_command, start_command, write_file }
import ./answers { not_versions }
import ./machine { run_harmlessly, saved_ledger, succeed, version_contents }
import ./manifests { record }
import ./setups { with_sets, with_version }

test "a version that an older ledger lacks stops the update, until either is replaced or moved"
    with scenarios {
  with_sets(() => {
    backup = saved_ledger()
    _ = succeed("freeze sets rec v1")
    newer = saved_ledger()
    write_file("sets/ledger.json", backup)
    expect run_command("check sets rec").stdout.starts_with("doesn't belong: frozen/v1/b\n")
    expect run_harmlessly("update sets rec {each("", "--dry-run")}") == not_versions(["frozen/v1"])

    is_moved = each(false, true)
    if is_moved {
      main_host().run_function(() => io.rename("sets/frozen/v1", "kept"))
    } else {
      write_file("sets/ledger.json", newer)
    }

    expect succeed("update sets rec") == succeed("check sets rec")
    if is_moved { _ = succeed("freeze sets rec v1") }
    expect version_contents("v1") == "b"
  })
}

test "a folder of links that's put among the versions, even during an update, is kept"
    with scenarios {
  with_version(() => {
    record("a b x/c d")
    if each(false, true) {
      main_host().run_function(() => io.rename("sets/frozen/v1/x", "sets/frozen/development"))
      expect run_command("check sets rec").stdout
        .starts_with("doesn't belong: frozen/development/c")
      expect run_harmlessly("update sets rec") == not_versions(["frozen/development"])
      return
    }

    updating = start_command("update sets rec")
    main_host().run_function(() => {
      while not io.exists("sets/.trees-a") { _ = tasks.sleep(100us) }
      io.rename("sets/frozen/v1/x", "sets/frozen/mine", durable: false)
    })

    expect updating.wait_for_exit(1m) == 2
    expect updating.stderr() == not_versions([".trees-b/frozen/mine"]).stderr
  })
}

// What else is amiss when an update finds versions that the ledger lacks.
type Trouble = nothing | bad_manifest | moved_link | stray_copy | no_entrance | no_current

test "whatever else is amiss, an update first names every version that the ledger lacks"
    with scenarios {
  with_version(() => {
    backup = saved_ledger()
    _ = succeed("freeze sets rec v2")
    _ = succeed("freeze sets rec v3")
    write_file("sets/ledger.json", backup)

    trouble = each(Trouble.all)
    main_host().run_function(() => {
      io.remove("sets/frozen/v3/b")  // Its only link is now in a subfolder.
      io.make_folders("sets/frozen/empty/x")
      match trouble {
        :nothing => {}
        :bad_manifest => io.save("rec/clips.csv", "file")
        :moved_link => io.rename("sets/test/b", "sets/development/b")
        :stray_copy => io.save("sets/development/look", "video of b")
        :no_entrance => io.remove("sets/frozen")
        :no_current => io.remove("sets/.current")
      }
    })

    frozen = if trouble is :no_entrance | :no_current { ".trees-b/frozen" } else { "frozen" }
    expect run_harmlessly("update sets rec {each("", "--dry-run")}")
      == not_versions(["{frozen}/v2", "{frozen}/v3"])
  })
}
