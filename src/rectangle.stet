// A part of a picture: a crop, or a grey card.
import error
import ./sensor { Frame }

pub type Length = Size where it >= 1

// Its top left pixel is `left`, `top`, counted from 0.
pub data Rectangle { left: Size, top: Size, width: Length, height: Length }

pub fn Rectangle.all(frame: Frame) -> Rectangle {
  Rectangle { left: 0, top: 0, width: frame.width, height: frame.height }
}

pub fn Rectangle.is_inside(self, frame: Frame) -> Bool {
  @left + @width <= frame.width and @top + @height <= frame.height
}

pub fn Rectangle.require_inside(self, frame: Frame) {
  if not @is_inside(frame) {
    fail error.other(
      "the rectangle isn't inside the picture, which is {frame.width} by {frame.height}"
    )
  }
}

pub Rectangle is Shown {
  fn text(self) -> Text { "{@left},{@top},{@width},{@height}" }
}

pub Rectangle is FromText {
  misfit =
    "has to be four whole numbers, such as 40,30,500,500, and its width and height can't be 0"

  fn read(text: Str) -> Rectangle? {
    // A number that's too large to hold isn't malformed. It's just outside every picture.
    [some(left), some(top), some(width), some(height)] =
      text.split(',').map(digits => digits.parse_size_clamped()) else return none
    Rectangle { left, top, width: try Length.of(width), height: try Length.of(height) }
  }
}

test "any rectangle reads back" (rectangle: Rectangle) {
  expect Rectangle.read("{rectangle}") == rectangle
}

test "a rectangle has just four whole numbers, and isn't empty" {
  expect Rectangle.read("0,007,1,20") == Rectangle { left: 0, top: 7, width: 1, height: 20 }
  expect Rectangle.read(each("", "2", "2,2,3", "2,2,3,3,", "2,2,3,3,3", "2,2,0,3", "2,2,3,0"))
    is none
  bad = each("", "-1", "-0", "+1", " 1", "1 ", "1.0", "1_0", "0x1", "99999999999999999999x")
  expect Rectangle.read(each("{bad},1,1,1", "1,{bad},1,1", "1,1,{bad},1", "1,1,1,{bad}")) is none
}

test "a huge number is outside the largest picture, and doesn't wrap round into it" {
  huge = each("4294967296", "9223372036854775807", "18446744073709551617")
  text = each("{huge},0,1,1", "0,{huge},1,1", "0,0,{huge},1", "0,0,1,{huge}", "{huge},0,{huge},1")
  expect Rectangle.read(text) is some(rectangle)
    and not rectangle.is_inside(Frame { width: 0xffff, height: 0xffff_ffff })
}
