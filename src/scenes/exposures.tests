// The ways to link a test clip into development, and what else may stop the update that finds it.
// They start from `with_drives`.
import file_details
import io
import system
import server/scenarios { main_host, write_file }
import ./machine { edit_file, link, succeed, unused_generation }
import ./manifests { header, rows_without, write_manifest }
import ./setups { three_drives }

// The ways in which a link can lead to a clip's file.
pub type Route =
  | absolute
  | relative
  | roundabout
  | by_test
  | by_version
  | by_other_link
  | by_linked_folder
  | by_hard_link

pub type Spot = in_tree | in_real_folder | in_replaced_trees

// The clip is "tue/t" or "t", and the link is called "t" or "hard". Both clips are listed or
// neither.
pub data Exposure {
  is_lower: Bool,
  route: Route,
  spot: Spot,
  has_clips_name: Bool,
  is_listed: Bool,
}

pub fn Exposure.clip(self) -> Str {
  if @is_lower { "tue/t" } else { "t" }
}

// Links to the clip in development.
pub fn Exposure.make(self) {
  clip = @clip()
  if not @is_listed {
    write_manifest(rows_without(three_drives, "t tue/t"))
    _ = succeed("update sets rec")
  }

  unused = unused_generation()
  (folder, top) = match @spot {
    :in_tree => ("sets/development", "../../..")
    :in_real_folder => ("sets/development", "../..")
    :in_replaced_trees => ("sets/{unused}/development", "../../..")
  }

  link("/here/rec/{clip}", "mine/favorite")
  link("../rec", "mine/all")
  main_host().run_function(() => {
    if @spot == :in_real_folder { io.remove("sets/development") }
    if @route == :by_hard_link {
      file_details.make_hard_link(system.any_path("rec/{clip}"), "mine/hard")
    }
  })

  path = "{folder}/{if @has_clips_name { "t" } else { "hard" }}"
  target = match @route {
    :relative => "{top}/rec/{clip}"
    :roundabout => "/here/rec/tue/..//{clip}"
    :by_test if @is_listed => "/here/sets/test/{clip}"
    :by_version if @is_listed => "{top}/sets/frozen/v1/{clip}"
    :by_other_link => "/here/mine/favorite"
    :by_linked_folder => "/here/mine/all/{clip}"
    :by_hard_link => "/here/mine/hard"
    :absolute | :by_test | :by_version => "/here/rec/{clip}"
  }

  link(target, path)
}

// Just that clip has joined development, and just its relative has been withdrawn.
pub fn Exposure.expect_recorded(self) {
  places = ["t", "t2", "tue/t", "u2"].map(clip => {
    "{succeed("why sets {clip}").lines()[0].cut_last(' ').1 else ""}"
  })

  expect places.join(" ")
    == if @is_lower {
      "test test development quarantine"
    } else {
      "development quarantine test test"
    }
}

// What else an update finds, and stops for.
pub type Hindrance = notes | link_to_folder | file_in_test | link_in_test | twin

pub fn Hindrance.make(self) {
  match self {
    :notes => main_host().run_function(() => io.save("sets/.current/development/notes", "labels"))
    :link_to_folder => link("/here/rec/tue", "sets/.current/development/folder")
    :file_in_test => main_host().run_function(() => io.save("sets/test/notes", "labels"))
    :link_in_test => link("/here/sets/ledger.json", "sets/test/mine")
    :twin => {
      // It's related to both test drives, so that it has a relative in test whichever is lost.
      write_file("rec/z", "video of d")
      edit_file("rec/clips.csv", header, header + "z,t,log-z,0,9,Pine Hill,2027-01-04,no,no,no\n")
    }
  }
}
