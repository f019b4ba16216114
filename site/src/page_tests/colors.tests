// How a test tells what a pixel of the picture shows.
import test_tabs { TestColor }

pub fn is_cloth(color: TestColor) -> Bool { color.b > color.r + 10 and color.b < 90 }
pub fn is_brown(color: TestColor) -> Bool { color.r > color.g > color.b and 50 < color.r < 200 }
pub fn is_green(color: TestColor) -> Bool { color.g > color.r and color.g > color.b + 10 }
pub fn is_chalk(color: TestColor) -> Bool { color.b > 150 and color.b > color.r + 15 }
pub fn is_pink(color: TestColor) -> Bool { color.r > color.g + 30 and color.b > color.g + 10 }
pub fn is_pale(color: TestColor) -> Bool { color.b > 150 and color.r < color.b + 45 }
pub fn is_ivory(color: TestColor) -> Bool { color.r > 170 and color.g > 160 and color.b > 130 }
pub fn is_white(color: TestColor) -> Bool { min(min(color.r, color.g), color.b) > 240 }
pub fn is_silk(color: TestColor) -> Bool { color.r > 130 and color.g > 110 and color.r > color.b }

pub fn is_golden(color: TestColor) -> Bool {
  color.r > 190 and color.g > 110 and color.r > color.b + 40
}

pub fn brightness(colors: [TestColor]) -> Int { colors.sum(color => color.g) / colors.size }
