// Opens the shots, and says what's wrong with any that can't be used.

import cli
import cores
import io
import ./origin { Origin }
import ./picture { Layout, Unreadable }
import ./png
import ./pnm
import ./source { Source }

// Says which shot can't be used, and why.
pub data BadShot { name: Text, problem: Text }

// None of the shots is one of these files, under any name.
pub spec fn are_safe(sources: [Source], results: [io.Stat]) -> Bool {
  every source in sources {
    source.origin is :on_disk(_, stat) and every other in results { not stat.is_same_file(other) }
  }
}

// The sources all have the same layout. `results` has the files that saving would replace.
pub fn open(files: [cli.File], results: [io.Stat]) -> List<Source> {
  claim if succeeds { result.size == files.size and are_safe(result, results) }

  var sources = List<Source>()
  for file in files {
    opened = source_of(file, results) catch error {
      refuse_first_bad(files[..sources.size])
      fail error
    }

    if opened is some(source) and source.layout == (sources.first()?.layout else source.layout) {
      sources.push(source)
    } else {
      refuse_first_bad(files[..=sources.size])
      fail changed(file)
    }
  }

  sources
}

// Returns none if it takes reading the whole file to say what's wrong.
fn source_of(file: cli.File, results: [io.Stat]) -> Source? {
  origin = origin_of(file, results)
  some(Source.of(origin)) catch error {
    if error is Unreadable(:unknown_format) {
      fail BadShot { name: file.text(), problem: Unreadable.unknown_format.message }
    }

    none
  }
}

// It doesn't open the shot, since opening a pipe can wait for good.
fn origin_of(file: cli.File, results: [io.Stat]) -> Origin {
  stat = io.stat(file.path()) else fail io.error(file.path(), :missing)

  // A pattern such as *.png easily picks up an earlier run's result.
  if results.any(other => stat.is_same_file(other)) {
    fail BadShot { name: file.text(), problem: "the result would overwrite it" }
  }

  match stat.kind {
    :file => :on_disk(file, stat)
    :folder => fail io.error(file.path(), :is_folder)
    else => fail BadShot {
      name: file.text(),
      problem: "it's a pipe or a device, which can't be read twice",
    }
  }
}

// The merge reads the shots side by side, so the first fault that it meets may not be the first in
// the stack, or even in its file. This reads the files whole and in order, and fails at that one.
pub fn refuse_first_bad(files: [cli.File]) {
  var first: Layout? = none
  for batch in files.chunks(cores.count()) {
    for k, checked in cores.map(batch, file => check_whole(file)) {
      name = batch[k].text()
      layout = match checked {
        :sound(found) => found
        :damaged(reason) => fail BadShot { name, problem: reason.message }
        :unread(error) => fail error
      }

      expected = first else layout
      if layout != expected {
        problem = "it's {layout.describe()}, but the first shot is {expected.describe()}"
        fail BadShot { name, problem }
      }

      first = expected
    }
  }
}

type Checked = sound(Layout) | damaged(Unreadable) | unread(io.Error)

// It mustn't fail, since that would cancel the reading of the earlier shots and hide their faults.
fn check_whole(file: cli.File) -> Checked {
  bytes = io.read(file.path()) catch error { return :unread(error) }
  layout = layout_of(bytes) catch Unreadable(reason) { return :damaged(reason) }
  :sound(layout)
}

fn layout_of(take bytes: List<u8>) -> Layout {
  if bytes.starts_with(png.signature) {
    png.decode(bytes).picture.layout
  } else {
    pnm.decode(bytes).layout
  }
}

// The file has to have its old size and time.
pub fn refuse_if_changed(file: cli.File, origin: Origin) {
  if origin is :on_disk(_, stat) and io.stat(file.path()) != stat { fail changed(file) }
}

pub fn changed(file: cli.File) -> BadShot {
  BadShot { name: file.text(), problem: "it changed during the merge" }
}
