// Reads the shots. A deep stack doesn't fit in memory, so each pass reads the files afresh, and
// only one for each core is held at a time.

import cli
import cores
import crc
import io
import ./contest { Shot }
import ./picture { Layout, Unreadable }
import ./png { Photo }
import ./pnm

// Says which shot can't be used, and why.
pub data BadShot { name: Text, problem: Text }

pub data Loaded { photo: Photo, checksum: u32 }

fn decode(take bytes: List<u8>) -> Photo {
  if bytes.starts_with(png.signature) {
    png.decode(bytes)
  } else {
    Photo { picture: pnm.decode(bytes) }
  }
}

fn load(file: cli.File) -> Loaded {
  bytes = io.read(file.path())
  checksum = crc.crc32(0, bytes)
  photo = decode(bytes) catch Unreadable(reason) {
    fail BadShot { name: file.text(), problem: reason.message }
  }

  Loaded { photo, checksum }
}

// Passes each of these shots to `visit`, in order.
pub fn each_shot<E>(files: [cli.File], shots: [Shot], visit: fn(Shot, Loaded) fails E) {
  for batch in shots.chunks(cores.count()) {
    for k, loaded in cores.map(batch, shot => load(files[shot])) { visit(batch[k], loaded) }
  }
}
