// Whole numbers for tests to draw. They have no units: each test scales them as it needs.
pub type ZeroTo6 = Int where 0 <= it <= 6
pub type ZeroTo20 = Int where 0 <= it <= 20
pub type ZeroTo100 = Int where 0 <= it <= 100
pub type OneTo8 = Int where 1 <= it <= 8
pub type OneTo9 = Int where 1 <= it <= 9
pub type OneTo30 = Int where 1 <= it <= 30
pub type OneTo40 = Int where 1 <= it <= 40
pub type OneTo50 = Int where 1 <= it <= 50
pub type ThreeTo25 = Int where 3 <= it <= 25
