// Finds images by tracing a ray through thin lenses. The arithmetic is exact, since any rounding
// along the way could turn an afocal train's infinity into a huge number.
import big { Integer, Nat }
import ./setup { FocalLength }

pub data ThinLens { position: Int, focal_length: FocalLength }

// A position on the rail's scale, to the nearest micrometre. It may be far off either end.
pub type ImagePlane = at(Integer) | infinity

// Returns where parallel light comes to a focus, or seems to come from, once it has passed through
// all of `train` in order.
pub fn image_plane(train: [ThinLens]) -> ImagePlane {
  claim match result {
    :infinity => is_afocal(train)
    :at(position) => has_image_at(train, position.value())
  }

  parallel = Ray { intercept: Integer.from_int(1), slope: Integer.from_int(0) }
  :at(parallel.through(train).crossing() else return :infinity)
}

pub data Image {
  position: Integer,  // to the nearest micrometre
  is_real: Bool,
  is_upright: Bool,
  thousandths: Integer,  // its height, to the nearest thousandth of the object's
}

// Returns the image that all of `train` makes of an object at position `object`, or none if the
// object's light leaves the last lens parallel.
pub fn object_image(object: Int, train: [ThinLens]) -> Image? {
  require not train.is_empty()
  claim match result {
    none => leaves_parallel(object, train)
    some(image) => is_object_image(object, train, image)
  }

  // This ray leaves the axis at the object. The magnification is its slope there over its slope at
  // the image, once the scaling by each focal length is undone.
  ray = Ray { intercept: Integer.from_int(object), slope: Integer.from_int(-1) }.through(train)
  var scale = Integer.from_int(1)
  for done, lens in train {
    invariant scale.value() == exact_object_image(object, train[..done]).height

    scale = scale.mul_int(lens.focal_length)
  }

  Image {
    position: try ray.crossing(),
    // The image is real unless the ray is heading away from the axis as it leaves the last lens.
    is_real: ray.height_at(train[train.size - 1].position).sign() != ray.slope.sign(),
    is_upright: scale.sign() != ray.slope.sign(),
    thousandths: try nearest_quotient(scale.abs().mul_int(1000), ray.slope.abs()),
  }
}

// The ray whose height at position x is `intercept + slope * x`.
data Ray { intercept: Integer, slope: Integer }

fn Ray.height_at(self, position: Int) -> Integer { @intercept.add(@slope.mul_int(position)) }

// Returns where the ray crosses the axis, which it never does if its slope is 0.
fn Ray.crossing(self) -> Integer? { nearest_quotient(@intercept.neg(), @slope) }

fn Ray.through(take self, train: [ThinLens]) -> Ray {
  spec source = Point {
    top: (old self).intercept.value(),
    height: 1,
    bottom: -(old self).slope.value(),
  }

  claim result.intercept.value() == exact_image_of(source, train).top
  claim result.slope.value() == -exact_image_of(source, train).bottom

  var ray = self
  for done, lens in train {
    invariant ray.intercept.value() == exact_image_of(source, train[..done]).top
    invariant ray.slope.value() == -exact_image_of(source, train[..done]).bottom

    ray = ray.refracted_by(lens)
  }

  ray
}

// A thin lens leaves a ray's height as it is, and takes height / focal length off its slope. To
// stay in whole numbers, the result is scaled by the focal length, which doesn't move the ray's
// crossing.
fn Ray.refracted_by(self, lens: ThinLens) -> Ray {
  height = @height_at(lens.position)
  Ray {
    intercept: @intercept.mul_int(lens.focal_length).add(height.mul_int(lens.position)),
    slope: @slope.mul_int(lens.focal_length).sub(height),
  }
}

// Returns none if `bottom` is 0. `Integer.div_rounded` would give the same answer, but it recurses,
// and the bench's owner, which needs the image to focus, mustn't be able to run out of stack.
fn nearest_quotient(top: Integer, bottom: Integer) -> Integer? {
  claim match result {
    none => bottom.value() == 0
    some(quotient) => is_nearest(quotient.value(), top.value(), bottom.value())
  }

  division = try top.magnitude.long_div_rem(bottom.magnitude)
  versus_half = division.remainder.add(division.remainder).compare(bottom.magnitude)
  rounds_up = versus_half > 0 or (versus_half == 0 and division.quotient.is_odd())
  size = if rounds_up { division.quotient.add(Nat.from_u64(1)) } else { take division.quotient }
  Integer.from_sign_and_magnitude(top.negative != bottom.negative, size)
}

pub spec fn is_afocal(train: [ThinLens]) -> Bool { exact_image(train).bottom == 0 }

pub spec fn has_image_at(train: [ThinLens], position: Int) -> Bool {
  is_nearest(position, exact_image(train).top, exact_image(train).bottom)
}

pub spec fn leaves_parallel(object: Int, train: [ThinLens]) -> Bool {
  exact_object_image(object, train).bottom == 0
}

// Whether `image` is right in every part. Each is judged by the exact image, and not a rounded one.
pub spec fn is_object_image(object: Int, train: [ThinLens], image: Image) -> Bool {
  exact = exact_object_image(object, train)
  last = train.last() else return false
  past_last = exact.top - last.position * exact.bottom  // times exact.bottom
  is_nearest(image.position.value(), exact.top, exact.bottom)
    and image.is_real == (past_last == 0 or (past_last > 0) == (exact.bottom > 0))
    and image.is_upright == ((exact.height > 0) == (exact.bottom > 0))
    and is_nearest(image.thousandths.value(), 1000 * exact.height.abs(), exact.bottom.abs())
}

// Whether `whole` is the nearest whole number to `top / bottom`, or the even one of two that are as
// near.
spec fn is_nearest(whole: Int, top: Int, bottom: Int) -> Bool {
  twice_error = 2 * (whole * bottom - top).abs()  // times bottom
  bottom != 0 and (twice_error < bottom.abs() or (twice_error == bottom.abs() and whole % 2 == 0))
}

// The tip of an object or an image, at position `top / bottom` and `height / bottom` above the
// axis. It's at infinity if `bottom` is 0.
spec data Point { top: Int, height: Int, bottom: Int }

spec fn exact_image(train: [ThinLens]) -> Point {
  claim result.top != 0 or result.bottom != 0

  exact_image_of(Point { top: 1, height: 1, bottom: 0 }, train)
}

// The object has a height of 1, so the image's height is the magnification.
spec fn exact_object_image(object: Int, train: [ThinLens]) -> Point {
  exact_image_of(Point { top: object, height: 1, bottom: 1 }, train)
}

// The image by the thin lens equation, in which each lens's object is the image from the lenses
// before it. An object at s past a lens of focal length f has its image at s * f / (s + f) past it,
// and f / (s + f) times as high.
spec fn exact_image_of(source: Point, train: [ThinLens]) -> Point {
  // It's never 0 / 0, which would pass for infinity, and never flat, with no way up.
  claim if source.top != 0 or source.bottom != 0 { result.top != 0 or result.bottom != 0 }
  claim if source.height != 0 { result.height != 0 }

  lens = train.last() else return source
  object = exact_image_of(source, train[..train.size - 1])
  distance = object.top - lens.position * object.bottom  // s, times object.bottom
  bottom = distance + lens.focal_length * object.bottom
  Point {
    top: lens.position * bottom + distance * lens.focal_length,
    height: object.height * lens.focal_length,
    bottom,
  }
}

// These are known from optics, and so would show up a slip in `exact_image_of`.
pub proof fn one_lens_focuses_at_its_focal_point(lens: ThinLens) {
  claim image_plane([lens]) is :at(image) and image.value() == lens.position + lens.focal_length
}

pub proof fn two_lenses_are_afocal_only_as_a_telescope(first: ThinLens, second: ThinLens) {
  claim (image_plane([first, second]) is :infinity)
    == (second.position - first.position == first.focal_length + second.focal_length)
}

pub proof fn one_lens_makes_parallel_light_only_from_its_focal_point(object: Int, lens: ThinLens) {
  claim (object_image(object, [lens]) is none) == (lens.position - object == lens.focal_length)
}

pub proof fn one_lens_makes_a_real_inverted_image_only_from_beyond_its_focal_point(
  object: Int,
  lens: ThinLens,
) {
  require object < lens.position
  claim if object_image(object, [lens]) is some(image) {
    image.is_real == (0 < lens.focal_length < lens.position - object)
      and image.is_upright != image.is_real
  }
}

pub proof fn one_lens_copies_an_object_at_twice_its_focal_length(object: Int, lens: ThinLens) {
  require lens.position - object == 2 * lens.focal_length
  claim if object_image(object, [lens]) is some(image) {
    image.position.value() == lens.position + 2 * lens.focal_length
      and image.thousandths.value() == 1000
  }

  exact = exact_object_image(object, [lens])
  prove exact.top == (lens.position + 2 * lens.focal_length) * exact.bottom
  if object_image(object, [lens]) is some(image) {
    whole_is_its_own_nearest(image.thousandths.value(), 1000, exact.bottom.abs())
  }
}

proof fn whole_is_its_own_nearest(nearest: Int, whole: Int, bottom: Int) {
  require is_nearest(nearest, whole * bottom, bottom)
  claim nearest == whole
}
