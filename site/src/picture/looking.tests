// How the tests look at the drawn picture.
import shading { Rgb }

pub fn is_like(color: Rgb, dye: Rgb) -> Bool {
  (color.r - dye.r).abs() + (color.g - dye.g).abs() < 0.1
}
