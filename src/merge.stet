// Merges a stack's files in two passes. The first chooses the shots, and the second blends them.
// If the first finds dark shots, it's made again without them.

import cli
import ./blend { Blend }
import ./contest { Shot }
import ./exposure
import ./gaps { Gap }
import ./picture { Layout }
import ./png { Chunk, Photo }
import ./shot_files { BadShot, each_shot }
import ./stack { Survey }
import ./window { Radius }

// The map numbers the shots among all the files, but a gap's slot counts only `good_shots`.
pub data Merged { photo: Photo, good_shots: List<Shot>, map: List<Shot>, gaps: List<Gap>? }

// What the first pass learns. `display` is the first good shot's.
data Plan {
  layout: Layout,
  display: List<Chunk>,
  checksums: List<u32>,
  good_shots: List<Shot>,
  map: List<Shot>,
  gaps: List<Gap>?,
}

// One reading of some of the shots. The survey numbers them from 0.
data Pass { survey: Survey, display: List<Chunk>, checksums: List<u32> }

pub fn merge(files: [cli.File], radius: Radius, soften: Radius) -> Merged {
  require files.size > 0

  Plan { layout, display, checksums, good_shots, map, gaps } = make_plan(files, radius)
  var blend = Blend.new(layout, soften, map)
  each_shot(files, named_shots(map, files.size), checksums, (shot, loaded) => {
    picture = loaded.photo.picture
    if picture.layout != layout { fail shot_files.changed(files[shot]) }
    blend.add(shot, picture)
  })

  picture = blend.finish()
  Merged { photo: Photo { picture, display }, good_shots, map, gaps }
}

fn make_plan(files: [cli.File], radius: Radius) -> Plan {
  var pass = survey_shots(files, List.filled_by(files.size, k => Shot(k)), [], radius)
  checksums = pass.checksums
  good_shots = exposure.good_shots(pass.survey.lights())

  // Which shots are dark isn't known until all have been seen, and a survey can't forget one.
  if good_shots.size < files.size { pass = survey_shots(files, good_shots, checksums, radius) }

  Pass { survey, display, .. } = take pass
  layout = survey.layout
  found = gaps.find(survey.tiles(), good_shots.size)
  var map = survey.into_map()
  for edit shot in map { shot = good_shots[shot] }
  Plan { layout, display, checksums, good_shots, map, gaps: found }
}

// `earlier_checksums` is empty unless the files have been read before.
fn survey_shots(
  files: [cli.File],
  shots: [Shot],
  earlier_checksums: [u32],
  radius: Radius,
) -> Pass {
  var started: Survey? = none, display = List<Chunk>(), checksums = List<u32>()
  each_shot(files, shots, earlier_checksums, (shot, loaded) => {
    picture = loaded.photo.picture
    if shot == shots[0] {
      started = Survey.new(picture.layout, radius)
      display = loaded.photo.display
    }

    edit survey = started else panic("the first shot starts the survey")
    if picture.layout != survey.layout {
      problem = "it's {picture.layout.describe()}, but the first shot is {survey.layout.describe()}"
      fail BadShot { name: files[shot].text(), problem }
    }

    survey.add(picture)
    checksums.push(loaded.checksum)
  })

  Pass { survey: started.take() else panic("there's at least one shot"), display, checksums }
}

// A shot that the map never names needn't be read again.
fn named_shots(map: [Shot], shot_count: Size) -> List<Shot> {
  var is_named = List.filled(shot_count, false)
  for shot in map { is_named[shot] = true }
  List.filled_by(shot_count, k => Shot(k)).filter(shot => is_named[shot])
}
