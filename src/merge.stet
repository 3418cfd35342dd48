// Merges a stack's files in two passes. The first chooses the shots, and the second blends them.

import cli
import ./blend { Blend }
import ./contest { Shot }
import ./gaps { Gap }
import ./picture { Layout }
import ./png { Chunk, Photo }
import ./shot_files { BadShot, each_shot }
import ./stack { Survey }
import ./window { Radius }

pub data Merged { photo: Photo, map: List<Shot>, gaps: List<Gap>? }

// What the first pass learns. `display` is the first shot's.
data Plan {
  layout: Layout,
  display: List<Chunk>,
  checksums: List<u32>,
  map: List<Shot>,
  gaps: List<Gap>?,
}

pub fn merge(files: [cli.File], radius: Radius, soften: Radius) -> Merged {
  require files.size > 0

  Plan { layout, display, checksums, map, gaps } = make_plan(files, radius)
  var blend = Blend.new(layout, soften, map)
  each_shot(files, named_shots(map, files.size), checksums, (shot, loaded) => {
    picture = loaded.photo.picture
    if picture.layout != layout { fail shot_files.changed(files[shot]) }
    blend.add(shot, picture)
  })

  picture = blend.finish()
  Merged { photo: Photo { picture, display }, map, gaps }
}

fn make_plan(files: [cli.File], radius: Radius) -> Plan {
  var started: Survey? = none, display = List<Chunk>(), checksums = List<u32>()
  each_shot(files, List.filled_by(files.size, k => Shot(k)), [], (shot, loaded) => {
    picture = loaded.photo.picture
    if shot == 0 {
      started = Survey.new(picture.layout, radius)
      display = loaded.photo.display
    }

    edit survey = started else panic("the first shot starts the survey")
    if picture.layout != survey.layout {
      problem = "it's {picture.layout.describe()}, but the first shot is {survey.layout.describe()}"
      fail BadShot { name: files[shot].text(), problem }
    }

    survey.add(picture)
    checksums.push(loaded.checksum)
  })

  survey = started.take() else panic("there's at least one shot")
  layout = survey.layout
  found = gaps.find(survey.tiles(), files.size)
  Plan { layout, display, checksums, map: survey.into_map(), gaps: found }
}

// A shot that the map never names needn't be read again.
fn named_shots(map: [Shot], shot_count: Size) -> List<Shot> {
  var is_named = List.filled(shot_count, false)
  for shot in map { is_named[shot] = true }
  List.filled_by(shot_count, k => Shot(k)).filter(shot => is_named[shot])
}
