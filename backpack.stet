// A grid inventory for items of any shape.

pub module

import ./shape

pub type Shape = shape.Shape
pub type Rotation = shape.Rotation
pub type Length = shape.Length
pub type PictureError = shape.PictureError
pub type Position = shape.Position
