// Inputs that several routes read.

pub type PageSize = Int where 1 <= it <= 200
