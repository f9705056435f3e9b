// Finds the image plane by tracing a ray through thin lenses. The arithmetic is exact, since any
// rounding along the way could turn an afocal train's infinity into a huge number.
import big { Integer }
import ./setup { FocalLength }

pub data ThinLens { position: Int, focal_length: FocalLength }

// A position on the rail's scale, to the nearest micrometre. It may be far off either end.
pub type ImagePlane = at(Integer) | infinity

// Returns where parallel light comes to a focus, or seems to come from, once it has passed through
// all of `train` in order.
pub fn image_plane(train: [ThinLens]) -> ImagePlane {
  claim match result {
    :infinity => is_afocal(train)
    :at(position) => has_image_at(train, position.value())
  }

  var ray = Ray { intercept: Integer.from_int(1), slope: Integer.from_int(0) }
  for done, lens in train {
    invariant ray.intercept.value() == exact_image(train[..done]).top
    invariant ray.slope.value() == -exact_image(train[..done]).bottom

    ray = ray.refracted_by(lens)
  }

  // The image is where the ray crosses the axis, which it never does if its slope is 0.
  :at(ray.intercept.neg().div_rounded(ray.slope, :half_even) else return :infinity)
}

// The ray whose height at position x is `intercept + slope * x`.
data Ray { intercept: Integer, slope: Integer }

// A thin lens leaves a ray's height as it is, and takes height / focal length off its slope. To
// stay in whole numbers, the result is scaled by the focal length, which doesn't move the ray's
// crossing.
fn Ray.refracted_by(self, lens: ThinLens) -> Ray {
  height = @intercept.add(@slope.mul_int(lens.position))
  Ray {
    intercept: @intercept.mul_int(lens.focal_length).add(height.mul_int(lens.position)),
    slope: @slope.mul_int(lens.focal_length).sub(height),
  }
}

pub spec fn is_afocal(train: [ThinLens]) -> Bool { exact_image(train).bottom == 0 }

// Whether `position` is the nearest micrometre to the image, or the even one of two that are as
// near.
pub spec fn has_image_at(train: [ThinLens], position: Int) -> Bool {
  exact = exact_image(train)
  twice_error = 2 * (position * exact.bottom - exact.top).abs()  // times exact.bottom
  exact.bottom != 0
    and (twice_error < exact.bottom.abs()
      or (twice_error == exact.bottom.abs() and position % 2 == 0))
}

// The position `top / bottom`, which is at infinity if `bottom` is 0.
spec data Point { top: Int, bottom: Int }

// The image by the thin lens equation, in which each lens's object is the image from the lenses
// before it. An object at s past a lens of focal length f has its image at s * f / (s + f) past it.
spec fn exact_image(train: [ThinLens]) -> Point {
  claim result.top != 0 or result.bottom != 0  // It's never 0 / 0, which would pass for infinity.

  lens = train.last() else return Point { top: 1, bottom: 0 }
  object = exact_image(train[..train.size - 1])
  distance = object.top - lens.position * object.bottom  // s, times object.bottom
  bottom = distance + lens.focal_length * object.bottom
  Point { top: lens.position * bottom + distance * lens.focal_length, bottom }
}

// These two are known from optics, and so would show up a slip in `exact_image`.
pub proof fn one_lens_focuses_at_its_focal_point(lens: ThinLens) {
  claim image_plane([lens]) is :at(image) and image.value() == lens.position + lens.focal_length
}

pub proof fn two_lenses_are_afocal_only_as_a_telescope(first: ThinLens, second: ThinLens) {
  claim (image_plane([first, second]) is :infinity)
    == (second.position - first.position == first.focal_length + second.focal_length)
}
