// Finds the image plane by tracing a ray through thin lenses. The arithmetic is exact, since any
// rounding along the way could turn an afocal train's infinity into a huge number.
import big { Integer }
import ./setup { FocalLength }

pub data ThinLens { position: Int, focal_length: FocalLength }

// A position on the rail's scale, to the nearest micrometre. It may be far off either end.
pub type ImagePlane = at(Integer) | infinity

// Returns where parallel light comes to a focus, or seems to come from, once it has passed through
// all of `train` in order.
pub fn image_plane(train: [ThinLens]) -> ImagePlane {
  var ray = Ray { intercept: Integer.from_int(1), slope: Integer.from_int(0) }
  for lens in train { ray = ray.refracted_by(lens) }

  // The image is where the ray crosses the axis, which it never does if its slope is 0.
  :at(ray.intercept.neg().div_rounded(ray.slope, :half_even) else return :infinity)
}

// The ray whose height at position x is `intercept + slope * x`.
data Ray { intercept: Integer, slope: Integer }

// A thin lens leaves a ray's height as it is, and takes height / focal length off its slope. To
// stay in whole numbers, the result is scaled by the focal length, which doesn't move the ray's
// crossing.
fn Ray.refracted_by(self, lens: ThinLens) -> Ray {
  height = @intercept.add(@slope.mul_int(lens.position))
  Ray {
    intercept: @intercept.mul_int(lens.focal_length).add(height.mul_int(lens.position)),
    slope: @slope.mul_int(lens.focal_length).sub(height),
  }
}
