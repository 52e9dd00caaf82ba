// Water with dye dissolved in it. Amounts are whole numbers, so none is ever lost to rounding.

pub table Dye | label: Str {
  red         | "Red"
  yellow      | "Yellow"
  blue        | "Blue"
}

pub data Sap { water: Size = 0, red: Size = 0, yellow: Size = 0, blue: Size = 0 }

pub fn Sap.amount_of(self, dye: Dye) -> Size {
  match dye {
    :red => @red
    :yellow => @yellow
    :blue => @blue
  }
}

pub fn Sap.add_dye(edit self, dye: Dye, amount: Size) {
  match dye {
    :red => @red += amount
    :yellow => @yellow += amount
    :blue => @blue += amount
  }
}

pub fn Sap.mix_in(edit self, other: Sap) {
  @water += other.water
  @red += other.red
  @yellow += other.yellow
  @blue += other.blue
}

// Takes out this much water, with its share of each dye. Shares are rounded down.
pub fn Sap.draw_off(edit self, water: Size) -> Sap {
  require 0 < water <= @water
  claim result.water == water and @water == old @water - water
  claim every dye: Dye {
    result.amount_of(dye) == (old self).amount_of(dye) * water / old @water
  }

  claim every dye: Dye {
    @amount_of(dye) + result.amount_of(dye) == (old self).amount_of(dye)
  }

  drawn = Sap {
    water,
    red: share(@red, water, @water),
    yellow: share(@yellow, water, @water),
    blue: share(@blue, water, @water),
  }

  @water -= drawn.water
  @red -= drawn.red
  @yellow -= drawn.yellow
  @blue -= drawn.blue
  drawn
}

fn share(amount: Size, part: Size, whole: Size) -> Size {
  require 0 < part <= whole
  claim result == amount * part / whole and result <= amount

  amount * part / whole
}

test "water takes its share of each dye with it" {
  var sap = Sap { water: 100, red: 50, yellow: 3, blue: 1000 }
  expect sap.draw_off(30) == Sap { water: 30, red: 15, yellow: 0, blue: 300 }
  expect sap == Sap { water: 70, red: 35, yellow: 3, blue: 700 }
}
