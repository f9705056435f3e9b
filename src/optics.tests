// Each pair is a position and a focal length.
fn image_of(lenses: [(Int, Int)]) -> Text {
  train = lenses.map(((position, focal_length)) => ThinLens { position, focal_length })
  match image_plane(train) {
    :at(position) => "{position}"
    :infinity => "infinity"
  }
}

test "one lens has its image at its focal point, which is behind it if it diverges" {
  expect image_of([(100, 50)]) == "150"
  expect image_of([(100, -300)]) == "-200"
}

test "a relay lens at twice its focal length from an image repeats it as far beyond" {
  expect image_of([(0, 100), (200, 50)]) == "300"
}

test "a lens at the image plane doesn't move it" {
  expect image_of([(0, 100), (100, each(7, -7))]) == "100"
}

test "the image plane is rounded to the nearest micrometre, and a tie to the even one" {
  expect image_of([(0, 20), (10, 20)]) == "17"  // 16.67
  expect image_of([(0, 20), (10, 5)]) == "13"   // 13.33
  expect image_of([(0, 15), (10, 5)]) == "12"   // 12.5
  expect image_of([(0, 17), (10, 7)]) == "14"   // 13.5
}

test "an image plane below zero is rounded in the same way" {
  expect image_of([(-30, 20), (-20, 20)]) == "-13"  // -13.33
  expect image_of([(-30, 20), (-20, 5)]) == "-17"   // -16.67
  expect image_of([(-30, 15), (-20, 5)]) == "-18"   // -17.5
  expect image_of([(-30, 17), (-20, 7)]) == "-16"   // -16.5
  expect image_of([(-13, 15), (-3, 5)]) == "0"      // -0.5
}

test "a diverging train's virtual image is rounded in the same way" {
  expect image_of([(0, -3), (2, -5)]) == "0"   // -0.5
  expect image_of([(0, -5), (2, -7)]) == "-2"  // -1.5
  expect image_of([(0, -7), (2, -9)]) == "-2"  // -2.5
}

test "Kepler's and Galileo's telescopes are afocal" {
  expect image_of([(100_000, 300_000), (450_000, 50_000)]) == "infinity"
  expect image_of([(100_000, 300_000), (350_000, -50_000)]) == "infinity"
}

test "a telescope that's a micrometre off isn't afocal" {
  expect image_of([(100_000, 300_000), (450_001, 50_000)]) == "2500500001"
  expect image_of([(100_000, 300_000), (449_999, 50_000)]) == "-2499500001"
}

test "a lens after a telescope focuses its parallel light" {
  expect image_of([(0, 300), (350, 50), (900, 70)]) == "970"
}

test "a row of fifty telescopes is afocal" {
  var lenses = List<(Int, Int)>()
  for i in 0..50 {
    (objective, eyepiece) = (300_007 + i, 50_021 + 3 * i)
    lenses.push((i * 1_000_000, objective))
    lenses.push((i * 1_000_000 + objective + eyepiece, eyepiece))
  }

  expect image_of(lenses) == "infinity"
}

test "an image plane can be too far away for 64 bits" {
  focal_length = 1_000_000_000_000
  train = [(0, focal_length), (2 * focal_length + 1, focal_length)]
  expect image_of(train) == "1000000000003000000000001"
}

// These are small so that afocal trains, and lenses at an image, come up often.
type Spacing = Int where 1 <= it <= 12
type ShortFocalLength = Int where -6 <= it <= 6 and it != 0
type ShortTrain = List<(Spacing, ShortFocalLength)> where it.size <= 8

// The reference multiplies the textbook's ray transfer matrices. A train is afocal if C is 0, and
// otherwise its back focal distance is -A / C.
test "the image plane is the back focal plane of the train's matrix" (lenses: ShortTrain) {
  var train = List<ThinLens>(), position = 0, a = 1, c = 0
  for (spacing, focal_length) in lenses {
    position += spacing
    train.push(ThinLens { position, focal_length })
    a += spacing * c
    c = c * focal_length - a
    a *= focal_length
  }

  match image_plane(train) {
    :infinity => expect c == 0
    :at(image) => {
      distance = (image.to_int() else panic("a short train's image is near")) - position
      expect c != 0 and 2 * (distance * c + a).abs() <= c.abs()
    }
  }
}

// Returns the image's position, whether it's real, whether it's upright, and its thousandths.
fn object_image_of(object: Int, lenses: [(Int, Int)]) -> Text {
  train = lenses.map(((position, focal_length)) => ThinLens { position, focal_length })
  image = object_image(object, train) else return "infinity"
  kind = if image.is_real { "real" } else { "virtual" }
  way_up = if image.is_upright { "upright" } else { "inverted" }
  "{image.position} {kind} {way_up} {image.thousandths}"
}

test "one lens images an object by the thin lens equation" {
  expect object_image_of(0, [(300, 100)]) == "450 real inverted 500"
  expect object_image_of(150, [(300, 100)]) == "600 real inverted 2000"
  expect object_image_of(250, [(300, 100)]) == "200 virtual upright 2000"
  expect object_image_of(0, [(300, -100)]) == "225 virtual upright 250"
}

test "an object's image is at infinity only if it's exactly at the focal point" {
  expect object_image_of(200, [(300, 100)]) == "infinity"
  expect object_image_of(199, [(300, 100)]) == "10400 real inverted 100000"
  expect object_image_of(201, [(300, 100)]) == "-9600 virtual upright 100000"
}

test "light that's parallel between two lenses still makes an image" {
  expect object_image_of(200, [(300, 100), (each(400, 600), 200)]).ends_with(" real inverted 2000")
}

test "an image on the last lens is real, but not one that only rounds to it" {
  expect object_image_of(0, [(300, 100), (450, each(7, -7))]) == "450 real inverted 500"
  expect object_image_of(0, [(400, 100), (533, 1000)]) == "533 real inverted 333"     // 533.33
  expect object_image_of(0, [(250, 100), (417, 1000)]) == "417 virtual inverted 667"  // 416.67
}

test "a tie in an image's position or its magnification goes to the even one" {
  expect object_image_of(0, [(3, 1)]) == "4 real inverted 500"      // at 4.5
  expect object_image_of(1, [(4, 1)]) == "6 real inverted 500"      // at 5.5
  expect object_image_of(-9, [(-6, 1)]) == "-4 real inverted 500"   // at -4.5
  expect object_image_of(0, [(21, 5)]) == "28 real inverted 312"    // 0.3125 high
  expect object_image_of(0, [(19, 3)]) == "23 real inverted 188"    // 0.1875 high
  expect object_image_of(0, [(2001, 1)]) == "2002 real inverted 0"  // 0.0005 high
}

test "an image's position and its magnification can be too large for 64 bits" {
  focal_length = 1_000_000_000_000_000_000
  expect object_image_of(-1, [(focal_length, focal_length)])
    == "1000000000000000002000000000000000000 real inverted 1000000000000000000000"
}

// The reference multiplies the ray transfer matrices from the object to the last lens, times the
// focal lengths. The image is -B / D past that lens, and its magnification is A - B * C / D.
test "an object's image is the one that the train's matrix gives" (lenses: ShortTrain) {
  var train = List<ThinLens>(), position = -20, a = 1, b = 0, c = 0, d = 1, scale = 1
  for (spacing, focal_length) in lenses {
    position += spacing
    train.push(ThinLens { position, focal_length })
    a += spacing * c
    b += spacing * d
    c = c * focal_length - a
    d = d * focal_length - b
    a *= focal_length
    b *= focal_length
    scale *= focal_length
  }

  if train.is_empty() { return }
  image = object_image(-20, train)
  expect (image is none) == (d == 0)
  some(found) = image else return
  height = Integer.from_int(a).mul_int(d).sub(Integer.from_int(b).mul_int(c))
  divisor = Integer.from_int(d).mul_int(scale)
  expect found.position
    == Integer.from_int(position * d - b).div_rounded(Integer.from_int(d), :half_even)
  expect found.is_real == (b.sign() * d.sign() <= 0)
  expect found.is_upright == (height.sign() == divisor.sign())
  expect found.thousandths == height.mul_int(1000).div_rounded(divisor, :half_even)?.abs()
}
