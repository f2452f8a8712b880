// Compares two renderings of a chart by structural similarity.

pub module

import ./core/image

pub type Image = image.Image
pub type Rect = image.Rect
pub type WrongPixelCount = image.WrongPixelCount
