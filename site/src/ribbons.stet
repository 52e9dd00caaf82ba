// The shape of the stem, as ribbons that run from the fork to each strand's tip.
import shading { Vec2, abs, sqrt, vec2 }
import ./curves { Curve }
import ./jars
import ./plumbing { Plumbing }
import ./shapes { box_distance }
import ./stem { Strand }
import ./tips { Tip }

pub const vein_width: F32 = 0.66
pub const top_y: F32 = 53
pub const fork_y: F32 = 62
pub const tape_bottom_y = fork_y + 0.7

pub data Ribbon { strand: Strand, curve: Curve }

pub fn Ribbon.half_width(self) -> F32 { F32(@strand.last - @strand.first + 1) / 2 * vein_width }

pub fn of_strands(plumbing: Plumbing, tips: [Tip; stem.vein_count]) -> List<Ribbon> {
  proved require plumbing.links.size >= stem.link_count

  stem.strands(plumbing)
    .map(strand => Ribbon { strand, curve: bend(strand, tips[strand.first].at) })
}

// How far a place is outside the ribbon, which is 0 wherever that's drawn. Its veins go straight on
// up from the fork.
pub fn Ribbon.gap_to(self, at: Vec2) -> F32 {
  along = @curve.nearest(at)
  (offset, sideways) = (at - @curve.point(along), @curve.sideways(along))
  on_slice = vec2(offset.dot(sideways), offset.cross(sideways))
  below = box_distance(on_slice, vec2(@half_width(), 0.05), 0)
  rise = (fork_y - top_y) / 2
  above = box_distance(at - @curve.start + vec2(0, rise), vec2(@half_width(), rise), 0)
  max(min(below, above), 0)
}

// How far a straight line has gone when it's first over the ribbon, if it ever is. The ribbon is
// taken as a close row of discs, so a line of any length is sure to find it.
pub fn Ribbon.first_touch(self, from: Vec2, to: Vec2) -> F32? {
  radius = @half_width()
  way = try (to - from).normalize()
  List
    .filled_by(201, k => @curve.point(F32(k) / 200) - from)
    .filter_map(middle => {
      (ahead, aside) = (middle.dot(way), middle.cross(way))
      half_chord = sqrt(max(radius * radius - aside * aside, 0))
      (enters, leaves) = (max(ahead - half_chord, 0), min(ahead + half_chord, (to - from).length()))
      if enters < leaves { enters } else { none }
    })
    .min()
}

// A strand leaves the fork heading down, swings out, and comes down again into its jar.
fn bend(strand: Strand, tip: Vec2) -> Curve {
  start = vec2(F32(strand.first + strand.last + 1 - stem.vein_count) / 2 * vein_width, fork_y)

  // Strands spring a little apart, so a slit shows even when both sides stand in one jar.
  end = tip + vec2(start.x * 1.4, 0)
  (swing, drop) = (end.x - start.x, end.y - start.y)
  Curve {
    start,
    leaving: start + vec2(0, 2 + drop * 0.33),
    arriving: end
      - vec2(swing * (0.5 - drop * 0.022), drop * (0.2 + drop * 0.015 + abs(swing) * 0.018)),
    end,
  }
}

test "any strand enters any jar by its mouth, and not through the glass" {
  (first, place) = (each(0..6), each(0..6))
  last = each(first..6)
  curve = bend(Strand { first, last }, Tip(place).at)
  for k in 0..=100 {
    at = curve.point(F32(k) / 100)
    reach = abs(at.x - jars.foot_of(place).x) + F32(last - first + 1) * vein_width / 2
    expect at.y < jars.mouth_y or reach < 4.5
  }
}
