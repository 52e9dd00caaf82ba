// The stem: six veins that run side by side, from the cut end up to the bloom. Its cells and links
// are the first in the plumbing.
import ./cell { water_per_size }
import ./parts { is_severed }
import ./plumbing { Link, Plumbing }

pub const vein_count = 6
pub const seam_count = vein_count - 1

// Level 0 is the cut end. Below the fork, which is at the tape, strands can go their own ways.
pub const level_count = 14
pub const fork_level = 12

pub const cell_count = vein_count * level_count
const rising_link_count = vein_count * (level_count - 1)
pub const link_count = rising_link_count + seam_count * level_count

const cell_size = 12
pub const full_water = cell_count * cell_size * water_per_size

pub type Vein = Int where 0 <= it < vein_count

// A seam lies between the vein of the same number and the next one.
pub type Seam = Int where 0 <= it < seam_count

pub type Level = Int where 0 <= it < level_count

// The veins between one slit and the next, which go everywhere together.
pub data Strand { first: Vein, last: Vein }

pub fn cell_at(vein: Vein, level: Level) -> Int { level * vein_count + vein }

fn link_across(seam: Seam, level: Level) -> Int { rising_link_count + level * seam_count + seam }

// Water rises freely in a vein, and only a trickle crosses to the next.
pub fn grow(edit plumbing: Plumbing) {
  require plumbing.cells.is_empty() and plumbing.added.water == 0
  claim plumbing.cells.size == cell_count and plumbing.links.size == link_count
  claim plumbing.added.water == full_water
  claim is_whole(plumbing)

  for k in 0..cell_count {
    invariant plumbing.cells.size == k and plumbing.added.water == k * cell_size * water_per_size
    invariant every cell, vein in plumbing.veins { vein == cell % vein_count }

    plumbing.add_cell(cell_size, k % vein_count)
  }

  for below in 0..rising_link_count { plumbing.join(below, below + vein_count, 1000) }
  for k in 0..seam_count * level_count {
    invariant plumbing.links.size == rising_link_count + k
    invariant every seam in 0..min(k, seam_count) {
      plumbing.links[link_across(seam, 0)] == Link { a: seam, b: seam + 1, ease: 4 }
    }

    (level, seam) = (k / seam_count, k % seam_count)
    ease = if level < fork_level { 4 } else { 1 }
    plumbing.join(cell_at(seam, level), cell_at(seam + 1, level), ease)
  }
}

// Parts the veins on one side of a seam from those on the other, all the way to the petals' rims.
// The first and last veins meet at the bottom of the bloom, so any slit parts them too.
pub fn slit(edit plumbing: Plumbing, seam: Seam) {
  claim plumbing.is_only_cut_since(old plumbing)
  claim every number, was in old plumbing.links {
    plumbing.links[number].is_cut
      == (was.is_cut or is_between(seam, plumbing.veins[was.a], plumbing.veins[was.b]))
  }

  for number in 0..plumbing.links.size {
    link = plumbing.links[number]
    if (plumbing.veins[link.a] <= seam) != (plumbing.veins[link.b] <= seam) { plumbing.cut(number) }
  }
}

pub fn is_slit(plumbing: Plumbing, seam: Seam) -> Bool {
  proved require plumbing.links.size >= link_count

  plumbing.links[link_across(seam, 0)].is_cut
}

// The link that `is_slit` goes by does join the veins on either side of its seam.
pub spec fn has_seams(plumbing: Plumbing) -> Bool {
  plumbing.links.size >= link_count and every seam: Seam {
    link = plumbing.links[link_across(seam, 0)]
    plumbing.veins[link.a] == seam and plumbing.veins[link.b] == seam + 1
  }
}

pub spec fn is_whole(plumbing: Plumbing) -> Bool {
  has_seams(plumbing) and every seam: Seam { not is_slit(plumbing, seam) }
}

// No open link, anywhere in the flower, has a slit between the veins that its two cells belong to.
pub spec fn keeps_strands_apart(plumbing: Plumbing) -> Bool {
  has_seams(plumbing) and every link in plumbing.links {
    link.is_cut or every seam: Seam {
      if is_between(seam, plumbing.veins[link.a], plumbing.veins[link.b]) {
        not is_slit(plumbing, seam)
      }
    }
  }
}

spec fn is_between(seam: Seam, one: Vein, other: Vein) -> Bool {
  min(one, other) <= seam < max(one, other)
}

// So the claims about a part that's cut off all around hold for each strand's tissue.
pub proof fn each_strand_is_severed(plumbing: Plumbing, strand: Strand, tissue: Set<Int>) {
  require keeps_strands_apart(plumbing) and strands(plumbing).has(strand)
  require every cell, vein in plumbing.veins {
    tissue.has(cell) == (strand.first <= vein <= strand.last)
  }

  claim is_severed(tissue, plumbing.links)
}

// The strands, from left to right.
pub fn strands(plumbing: Plumbing) -> List<Strand> {
  proved require plumbing.links.size >= link_count
  claim result.last() is some(strand) and strand.last == vein_count - 1
  claim every strand in result {
    (strand.first == 0 or is_slit(plumbing, strand.first - 1))
      and (strand.last == vein_count - 1 or is_slit(plumbing, strand.last))
  }

  var found = List<Strand>(), first: Vein = 0
  for seam in 0..seam_count {
    if not is_slit(plumbing, seam) { continue }
    found.push(Strand { first, last: seam })
    first = seam + 1
  }

  found.push(Strand { first, last: vein_count - 1 })
  found
}

pub fn strand_of(plumbing: Plumbing, vein: Vein) -> Strand {
  proved require plumbing.links.size >= link_count

  strands(plumbing).first_where(strand => vein <= strand.last) else never
}
