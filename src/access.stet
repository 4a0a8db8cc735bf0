// Carries a folder's permissions over to the one that replaces it.
import file_details
import io
import unix { FileControl, FileInfo }

// What a folder passes on to those that are made in it.
const default_acl = "system.posix_acl_default"

// An ACL with a version and no entries. Setting it removes the one that's there.
const no_acl: List<u8> = [2, 0, 0, 0]

pub fn carry_over(from: io.Folder, to: io.Folder) {
  if not file_details.copy_permissions(from, to) { fail to.error("", :denied) }

  // That leaves out the sticky and set-ID bits, and the default ACL.
  file_details.set_metadata(to, mode: file_details.metadata_of(from).mode)
  acl = default_acl_of(from)
  if acl == default_acl_of(to) { return }
  if FileControl.set_attribute(to.handle, default_acl, acl) is :failed(reason) {
    fail to.error("", reason)
  }
}

fn default_acl_of(folder: io.Folder) -> List<u8> {
  match FileInfo.get_attribute(folder.handle, default_acl) {
    :ok(acl) => acl
    :failed(:missing | :unsupported) => no_acl
    :failed(reason) => fail folder.error("", reason)
  }
}
