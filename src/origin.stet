// Fetches a shot's bytes, from its file or from memory.
must not panic

import cli
import io
import ./picture { Unreadable }

// A file is opened for each read, since a stack can have more shots than can be open at once. Tests
// hold their shots in memory.
pub type Origin = on_disk(file: cli.File, stat: io.Stat) | held(List<u8>)

pub type Opened = file(io.File) | bytes([u8])

pub fn Origin.open(self) -> Opened {
  match self {
    :on_disk(file, _) => :file(io.open(file.path()))
    :held(bytes) => :bytes(bytes)
  }
}

pub fn Origin.size(self) -> Size {
  match self {
    :on_disk(_, stat) => Size.of(stat.size) else fail Unreadable.extra_data
    :held(bytes) => bytes.size
  }
}

pub fn Opened.read_at(self, at: Size, edit into: [u8]) {
  match self {
    :file(file) => if file.read_at(at, edit into) < into.size { fail Unreadable.truncated }
    :bytes(bytes) => into.copy_from(bytes.slice(at, at + into.size) else fail Unreadable.truncated)
  }
}

pub fn Opened.first_bytes(self, count: Size) -> List<u8> {
  var head = List<u8>.filled(count, 0)
  @read_at(0, edit head)
  head
}
