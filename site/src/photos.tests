import ./classroom { Classroom }
import ./pupil { make, run, run_to }

fn seconds_of(shown: [Photo]) -> List<Int> { shown.map(photo => photo.reading.seconds) }

// It has a photograph from each of the seconds 1 to `count`.
fn with_photos(count: Int) -> Classroom {
  var classroom = Classroom()
  for second in 1..=count {
    run_to(edit classroom, second)
    classroom.apply(:take_photo)
  }

  classroom
}

test "Photo pins up the moment that's shown, and the latest four outlast going back" {
  var classroom = with_photos(5)
  expect seconds_of(classroom.photos) == [5, 4, 3, 2]
  classroom.apply(:go_to(0))
  classroom.apply(:take_photo)
  expect classroom.photos[0] == Photo.of(World(1)) and classroom.history.end() == 5
  run_to(edit classroom, 1)
  expect seconds_of(classroom.photos) == [0, 5, 4, 3]
}

type Meanwhile = nothing | a_step | the_fan | a_cut | another_photo

test "starting over photographs the flower, unless the newest photograph shows exactly that" {
  var classroom = Classroom()
  run_to(edit classroom, 9)
  classroom.apply(:take_photo)
  meanwhile = each(Meanwhile.all)
  match meanwhile {
    :nothing => {}
    :a_step => run(edit classroom, 1)
    :the_fan => make(edit classroom, [:switch(:fan)])
    :a_cut => make(edit classroom, [:pick_up(:knife), :press(bloom.center)])
    :another_photo => {
      classroom.apply(:go_to(1))
      classroom.apply(:take_photo)
      classroom.apply(:go_to(9))
    }
  }

  (last, count) = (Photo.of(classroom.world), classroom.photos.size)
  classroom.apply(:new_flower)
  expect classroom.photos[0] == last
  expect classroom.photos.size == count + if meanwhile == :nothing { 0 } else { 1 }
}
