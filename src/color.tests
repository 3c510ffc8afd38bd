test "a color is the same however it's spelled" {
  expect of(each("red", "#F00", " #ff0000 ", "rgb(255 0 0)", "#ff000080")).text() == "#ff0000"
  expect of("red") == of("#f00")
  expect Color.read(each("", "#12", "reddish", "currentcolor")) is none
}

test "black and white are 100 apart" {
  expect of("black").is_near(of("white"), 100)
  expect not of("black").is_near(of("white"), 99)
}

test "with no tolerance, only the same color is near" {
  expect of("#d62728").is_near(of("#d62728"), 0)
  expect not of("#d62728").is_near(of("#d62729"), 0)
}

test "every color can be read, and reads back from its text" (red: u8, green: u8, blue: u8) {
  color = of("rgb({red} {green} {blue})")
  expect Color.read(color.text()) == color
}
