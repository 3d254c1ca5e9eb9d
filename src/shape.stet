// Shapes in the SVG, where y runs down.

pub data Place { x: F64, y: F64 }
pub data Frame { left: F64, top: F64, width: F64, height: F64 }

pub fn Frame.right(self) -> F64 { @left + @width }
pub fn Frame.bottom(self) -> F64 { @top + @height }
