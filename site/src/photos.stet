// What a photograph holds, and when one shows color.
import ./air { Kind }
import ./bloom { Pose }
import ./bloom_drawing
import ./clock { Reading }
import ./petal
import ./world { World }

pub const most_kept = 4

pub type PhotoCount = Int where 0 <= it <= most_kept

// Only this many of a petal's rows, counting in from its rim, are sure to be in view.
const rows_in_view = 4

// Color can be seen once the stain along one of those rows is a seventh of the deepest, on average.
// The whole row counts, since a fine vein has to be deeper than a rim to show.
const least_visible_sum = bloom_drawing.greatest_depth * petal.columns / 7

pub data Caption { reading: Reading, switched_on: List<Kind> }

pub type Photo {
  pub readonly poses: List<Pose>,
  pub readonly dyes: List<u32>,
  pub readonly caption: Caption,
}
  claim @dyes.size == bloom.petal_count * petal.cell_count

pub fn Photo.of(world: World) -> Photo {
  Photo {
    poses: world.poses,
    dyes: bloom_drawing.dye_pixels(world.plumbing),
    caption: Caption { reading: clock.read(world), switched_on: world.air.switched_on() },
  }
}

// Starting over only photographs a flower that shows color.
pub fn Photo.shows_color(self) -> Bool {
  for row in 0..bloom.petal_count * petal.rows {
    if row % petal.rows < petal.rows - rows_in_view { continue }
    band = @dyes[row * petal.columns..(row + 1) * petal.columns]
    if band.sum(bloom_drawing.depth_of) >= least_visible_sum { return true }
  }

  false
}

// A photograph, and then the next older one, or the next newer if it's the oldest.
pub fn with_neighbor(newest_first: [Photo], number: Size) -> List<Photo> {
  require number < newest_first.size
  claim result.size == min(newest_first.size, 2)

  if newest_first.size == 1 { return [newest_first[number]] }
  neighbor = if number + 1 < newest_first.size { number + 1 } else { number - 1 }
  [newest_first[number], newest_first[neighbor]]
}
