// The lamp that a shot is taken under, and what's done to put that and its exposure right.
import ./sensor { Colour }

pub type Percent = Int where 10 <= it <= 1000

// Its strength in each colour.
pub data Lamp { red: Percent, green: Percent, blue: Percent }

pub const white_lamp = Lamp { red: 100, green: 100, blue: 100 }

pub fn Lamp.strength(self, colour: Colour) -> Percent {
  match colour {
    :red => @red
    :green => @green
    :blue => @blue
  }
}

pub Lamp is Shown {
  fn text(self) -> Text { "{@red},{@green},{@blue}" }
}

pub Lamp is FromText {
  misfit = "has to be three whole percentages from 10 to 1000, such as 130,100,60"

  fn read(text: Str) -> Lamp? {
    [red, green, blue] = text.split(',').list() else return none
    Lamp { red: try percent_of(red), green: try percent_of(green), blue: try percent_of(blue) }
  }
}

fn percent_of(digits: Str) -> Percent? { Percent.of(try digits.parse_digits(10)) }

// Each colour's light is multiplied by the exposure, and divided by the lamp's strength in it.
pub data Correction { exposure: Percent, lamp: Lamp }

pub const uncorrected = Correction { exposure: 100, lamp: white_lamp }

test "any lamp reads back" (lamp: Lamp) { expect Lamp.read("{lamp}") == lamp }

test "a lamp has just three whole percentages, from 10 to 1000" {
  expect Lamp.read("10,100,1000") == Lamp { red: 10, green: 100, blue: 1000 }
  expect Lamp.read(each("", "50", "50,50", "50,50,", "50,,50", "50,50,50,", "50,50,50,50")) is none
  figure = each("9", "1001", "0", "-50", "+50", " 50", "50%", "50.0", "18446744073709551716")
  expect Lamp.read(each("{figure},50,50", "50,{figure},50", "50,50,{figure}")) is none
}
