// A file's stamp changes whenever the file does, so that an unchanged recording isn't read again.
import unix { Metadata }

// `inode` says which file it is, and `state` has its size and times.
pub data Stamp { inode: Int? = none, state: Text = "" }

// A program can put a file's modification time back, as `cp -p` does, but not its change time.
pub fn Stamp.of(file: Metadata) -> Stamp {
  Stamp { inode: file.inode, state: "{file.size} {file.modified} {file.changed}" }
}

// The ledger saves a stamp as one text. Any text loads, and at worst has its file read again.
pub Stamp is Shown, FromText {
  fn text(self) -> Text {
    if @inode is some(inode) { "{inode} {@state}" } else { @state }
  }

  fn read(text: Str) -> Stamp? {
    if text.cut(' ') is (first, some(state))
        and first.to_int() is some(inode)
        and "{inode}" == first {
      Stamp { inode, state }
    } else {
      Stamp { state: text }
    }
  }
}
