// Water with dye dissolved in it. Amounts are whole numbers, so none is ever lost to rounding.

pub table Dye | label: Str {
  red         | "Red"
  yellow      | "Yellow"
  blue        | "Blue"
}

pub data Sap { water: Size = 0, red: Size = 0, yellow: Size = 0, blue: Size = 0 }

pub fn Sap.amount_of(self, dye: Dye) -> Size {
  match dye {
    :red => @red
    :yellow => @yellow
    :blue => @blue
  }
}

pub fn Sap.all_dye(self) -> Int { @red + @yellow + @blue }

pub fn Sap.add_dye(edit self, dye: Dye, amount: Size) {
  match dye {
    :red => @red += amount
    :yellow => @yellow += amount
    :blue => @blue += amount
  }
}

pub fn Sap.mix_in(edit self, other: Sap) {
  @water += other.water
  @red += other.red
  @yellow += other.yellow
  @blue += other.blue
}

// Moves this much water, with its share of each dye. Shares are rounded down.
pub fn transfer(edit from: Sap, edit to: Sap, water: Size) {
  require 0 < water <= from.water
  claim from.water == old from.water - water and to.water == old to.water + water
  claim every dye: Dye {
    moved = (old from).amount_of(dye) * water / old from.water
    from.amount_of(dye) == (old from).amount_of(dye) - moved
      and to.amount_of(dye) == (old to).amount_of(dye) + moved
  }

  red = share(from.red, water, from.water)
  yellow = share(from.yellow, water, from.water)
  blue = share(from.blue, water, from.water)
  (from.water, to.water) = (from.water - water, to.water + water)
  (from.red, to.red) = (from.red - red, to.red + red)
  (from.yellow, to.yellow) = (from.yellow - yellow, to.yellow + yellow)
  (from.blue, to.blue) = (from.blue - blue, to.blue + blue)
}

fn share(amount: Size, part: Size, whole: Size) -> Size {
  require 0 < part <= whole
  claim result == amount * part / whole and result <= amount

  amount * part / whole
}

test "water takes its share of each dye with it" {
  var sap = Sap { water: 100, red: 50, yellow: 3, blue: 1000 }, drawn = Sap {}
  transfer(edit sap, edit drawn, 30)
  expect drawn == Sap { water: 30, red: 15, yellow: 0, blue: 300 }
  expect sap == Sap { water: 70, red: 35, yellow: 3, blue: 700 }
}
