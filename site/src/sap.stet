// Water with dye dissolved in it. Amounts are whole numbers, so none is ever lost to rounding.

pub table Dye | label: Str {
  red         | "Red"
  yellow      | "Yellow"
  blue        | "Blue"
}

pub data Sap { water: Size = 0, red: Size = 0, yellow: Size = 0, blue: Size = 0 }

pub fn Sap.amount_of(self, dye: Dye) -> Size {
  match dye {
    :red => @red
    :yellow => @yellow
    :blue => @blue
  }
}

// Every claim about dye reads it this way, so none of them would notice a mistake here.
expect Dye.all.map(dye => Sap { water: 1, red: 2, yellow: 3, blue: 4 }.amount_of(dye)) == [2, 3, 4]

pub fn Sap.all_dye(self) -> Int { @red + @yellow + @blue }

pub spec fn Sap.has_no_more_dye_than(self, other: Sap) -> Bool {
  @red <= other.red and @yellow <= other.yellow and @blue <= other.blue
}

pub fn Sap.add_dye(edit self, dye: Dye, amount: Size) {
  require @amount_of(dye) + amount <= Size.largest()

  match dye {
    :red => @red += amount
    :yellow => @yellow += amount
    :blue => @blue += amount
  }
}

// Whether the two together are few enough units to count.
pub fn Sap.can_mix_with(self, other: Sap) -> Bool {
  most = Size.largest()
  @water + other.water <= most
    and @red + other.red <= most
    and @yellow + other.yellow <= most
    and @blue + other.blue <= most
}

pub fn Sap.mix_in(edit self, other: Sap) {
  require @can_mix_with(other)

  @water += other.water
  @red += other.red
  @yellow += other.yellow
  @blue += other.blue
}

// Some water has gone from one sap to another, and taken the same share of each dye, rounded down.
pub spec fn has_flowed(from: Sap, to: Sap, from_after: Sap, to_after: Sap) -> Bool {
  water = from.water - from_after.water
  water > 0 and to_after.water == to.water + water and every dye: Dye {
    moved = from.amount_of(dye) * water / from.water
    from_after.amount_of(dye) == from.amount_of(dye) - moved
      and to_after.amount_of(dye) == to.amount_of(dye) + moved
  }
}

// Moves this much water, with its share of each dye.
pub fn transfer(edit from: Sap, edit to: Sap, water: Size) {
  require 0 < water <= from.water
  proved require to.can_mix_with(from)
  claim from.water == old from.water - water
  claim has_flowed(old from, old to, from, to)

  red = share(from.red, water, from.water)
  yellow = share(from.yellow, water, from.water)
  blue = share(from.blue, water, from.water)
  (from.water, to.water) = (from.water - water, to.water + water)
  (from.red, to.red) = (from.red - red, to.red + red)
  (from.yellow, to.yellow) = (from.yellow - yellow, to.yellow + yellow)
  (from.blue, to.blue) = (from.blue - blue, to.blue + blue)
}

fn share(amount: Size, part: Size, whole: Size) -> Size {
  require 0 < part <= whole
  claim result == amount * part / whole and result <= amount

  // Dye piles up in a cell without limit, but only rarely needs the slower, wider arithmetic.
  product = Int(amount).checked_mul(part) else return Int(i128(amount) * part / whole)
  product / whole
}

expect share(6_000_000_000_000_000, 20_000, 60_000) == 2_000_000_000_000_000

test "water takes its share of each dye with it" {
  var sap = Sap { water: 100, red: 50, yellow: 3, blue: 1000 }, drawn = Sap {}
  transfer(edit sap, edit drawn, 30)
  expect drawn == Sap { water: 30, red: 15, yellow: 0, blue: 300 }
  expect sap == Sap { water: 70, red: 35, yellow: 3, blue: 700 }
}
