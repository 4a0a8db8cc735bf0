// A quarantined clip's bytes stay out of test under any name.
import io
import server/scenarios { main_host, write_file }
import ./machine { edit_file, rename_recording, succeed, tree_contents }
import ./manifests { record }
import ./setups { with_sets }

test "a quarantined clip stays there when it's renamed" with scenarios {
  with_sets(() => {
    main_host().run_function(() => io.rename("sets/test/b", "sets/quarantine/b"))
    if each(true, false) { _ = succeed("update sets rec") }
    rename_recording("b", "b2")
    record("a b2")
    _ = succeed("update sets rec")
    expect tree_contents() == ["a", "", "b2"]
  })
}

test "a file follows one with its bytes to quarantine if they arrive together, whatever the goals"
    with scenarios {
  with_sets(() => {
    for name in ["ab", "y"] { write_file("rec/{name}", "the same video") }
    record("a b ab y")
    edit_file("rec/clips.csv", "y,y,y,0,9", "y,y,ab,{each("5,9", "500,599")}")
    _ = succeed("update sets rec --test {each(0, 50, 100)}")
    expect tree_contents() == ["a", "b", "ab y"]
  })
}
