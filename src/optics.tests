// Each pair is a position and a focal length.
fn image_of(lenses: [(Int, Int)]) -> Text {
  train = lenses.map(((position, focal_length)) => ThinLens { position, focal_length })
  match image_plane(train) {
    :at(position) => "{position}"
    :infinity => "infinity"
  }
}

test "one lens has its image at its focal point, which is behind it if it diverges" {
  expect image_of([(100, 50)]) == "150"
  expect image_of([(100, -300)]) == "-200"
}

test "a relay lens at twice its focal length from an image repeats it as far beyond" {
  expect image_of([(0, 100), (200, 50)]) == "300"
}

test "a lens at the image plane doesn't move it" {
  expect image_of([(0, 100), (100, each(7, -7))]) == "100"
}

test "the image plane is rounded to the nearest micrometre, and a tie to the even one" {
  expect image_of([(0, 20), (10, 20)]) == "17"  // 16.67
  expect image_of([(0, 20), (10, 5)]) == "13"   // 13.33
  expect image_of([(0, 15), (10, 5)]) == "12"   // 12.5
  expect image_of([(0, 17), (10, 7)]) == "14"   // 13.5
}

test "an image plane below zero is rounded in the same way" {
  expect image_of([(-30, 20), (-20, 20)]) == "-13"  // -13.33
  expect image_of([(-30, 20), (-20, 5)]) == "-17"   // -16.67
  expect image_of([(-30, 15), (-20, 5)]) == "-18"   // -17.5
  expect image_of([(-30, 17), (-20, 7)]) == "-16"   // -16.5
  expect image_of([(-13, 15), (-3, 5)]) == "0"      // -0.5
}

test "a diverging train's virtual image is rounded in the same way" {
  expect image_of([(0, -3), (2, -5)]) == "0"   // -0.5
  expect image_of([(0, -5), (2, -7)]) == "-2"  // -1.5
  expect image_of([(0, -7), (2, -9)]) == "-2"  // -2.5
}

test "Kepler's and Galileo's telescopes are afocal" {
  expect image_of([(100_000, 300_000), (450_000, 50_000)]) == "infinity"
  expect image_of([(100_000, 300_000), (350_000, -50_000)]) == "infinity"
}

test "a telescope that's a micrometre off isn't afocal" {
  expect image_of([(100_000, 300_000), (450_001, 50_000)]) == "2500500001"
  expect image_of([(100_000, 300_000), (449_999, 50_000)]) == "-2499500001"
}

test "a lens after a telescope focuses its parallel light" {
  expect image_of([(0, 300), (350, 50), (900, 70)]) == "970"
}

test "a row of fifty telescopes is afocal" {
  var lenses = List<(Int, Int)>()
  for i in 0..50 {
    (objective, eyepiece) = (300_007 + i, 50_021 + 3 * i)
    lenses.push((i * 1_000_000, objective))
    lenses.push((i * 1_000_000 + objective + eyepiece, eyepiece))
  }

  expect image_of(lenses) == "infinity"
}

test "an image plane can be too far away for 64 bits" {
  focal_length = 1_000_000_000_000
  train = [(0, focal_length), (2 * focal_length + 1, focal_length)]
  expect image_of(train) == "1000000000003000000000001"
}

// These are small so that afocal trains, and lenses at an image, come up often.
type Spacing = Int where 1 <= it <= 12
type ShortFocalLength = Int where -6 <= it <= 6 and it != 0
type ShortTrain = List<(Spacing, ShortFocalLength)> where it.size <= 8

// The reference multiplies the textbook's ray transfer matrices. A train is afocal if C is 0, and
// otherwise its back focal distance is -A / C.
test "the image plane is the back focal plane of the train's matrix" (lenses: ShortTrain) {
  var train = List<ThinLens>(), position = 0, a = 1, c = 0
  for (spacing, focal_length) in lenses {
    position += spacing
    train.push(ThinLens { position, focal_length })
    a += spacing * c
    c = c * focal_length - a
    a *= focal_length
  }

  match image_plane(train) {
    :infinity => expect c == 0
    :at(image) => {
      distance = (image.to_int() else panic("a short train's image is near")) - position
      expect c != 0 and 2 * (distance * c + a).abs() <= c.abs()
    }
  }
}
