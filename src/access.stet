// Reads a folder's permissions, and carries them over to another.
import file_details
import io
import unix { FileControl, FileInfo }

const access_acl = "system.posix_acl_access"

// What a folder passes on to those that are made in it.
const default_acl = "system.posix_acl_default"

// An ACL with a version and no entries. Setting it removes the one that's there.
const no_acl: List<u8> = [2, 0, 0, 0]

pub data Permissions { user: Int, group: Int, mode: Int, acls: List<List<u8>> }

pub fn Permissions.of(folder: io.Folder) -> Permissions {
  metadata = file_details.metadata_of(folder)
  acls = [access_acl, default_acl].map(kind => acl_of(folder, kind))
  Permissions { user: metadata.user, group: metadata.group, mode: metadata.mode, acls }
}

pub fn carry_over(from: io.Folder, to: io.Folder) {
  if not file_details.copy_permissions(from, to) { fail to.error("", :denied) }

  // That leaves out the sticky and set-ID bits, and the default ACL.
  file_details.set_metadata(to, mode: file_details.metadata_of(from).mode)
  acl = acl_of(from, default_acl)
  if acl == acl_of(to, default_acl) { return }
  if FileControl.set_attribute(to.handle, default_acl, acl) is :failed(reason) {
    fail to.error("", reason)
  }
}

fn acl_of(folder: io.Folder, kind: Str) -> List<u8> {
  match FileInfo.get_attribute(folder.handle, kind) {
    :ok(acl) => acl
    :failed(:missing | :unsupported) => no_acl
    :failed(reason) => fail folder.error("", reason)
  }
}
