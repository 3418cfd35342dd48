// Reads the shots. A deep stack doesn't fit in memory, so each pass reads the files afresh, and
// only one for each core is held at a time.

import cli
import cores
import crc
import io
import ./contest { Shot }
import ./picture { Unreadable }
import ./png { Photo }
import ./pnm

// Says which shot can't be used, and why.
pub data BadShot { name: Text, problem: Text }

pub data Loaded { photo: Photo, checksum: u32 }

fn decode(take bytes: List<u8>) -> Photo {
  if bytes.starts_with(png.signature) {
    png.decode(bytes)
  } else {
    Photo { picture: pnm.decode(bytes) }
  }
}

fn load(file: cli.File, earlier_checksum: u32?) -> Loaded {
  bytes = io.read(file.path())
  checksum = crc.crc32(0, bytes)
  if earlier_checksum is some(earlier) and earlier != checksum { fail changed(file) }
  photo = decode(bytes) catch Unreadable(reason) {
    fail BadShot { name: file.text(), problem: reason.message }
  }

  Loaded { photo, checksum }
}

pub fn changed(file: cli.File) -> BadShot {
  BadShot {
    name: file.text(),
    problem: "it changed during the merge, or is a pipe, which can't be read twice",
  }
}

// Passes each of these shots to `visit`, in order. `checksums` has each file's from the first pass,
// and is empty during that pass.
pub fn each_shot<E>(
  files: [cli.File],
  shots: [Shot],
  checksums: [u32],
  visit: fn(Shot, Loaded) fails E,
) {
  for batch in shots.chunks(cores.count()) {
    for k, loaded in cores.map(batch, shot => load(files[shot], checksums.get(shot))) {
      visit(batch[k], loaded)
    }
  }
}
