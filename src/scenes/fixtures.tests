// The facts file that most scenes serve. An id means the same ingredient in every scene.

// These are in the example file.
pub const flour: u32 = 1
pub const milk: u32 = 2
pub const sugar: u32 = 3
pub const egg: u32 = 4
pub const syrup: u32 = 5

// `pantry` adds these.
pub const oil: u32 = 6
pub const lemon_juice: u32 = 7
pub const stock_cube: u32 = 8

// No file has these.
pub const absent: [u32] = [99, 98, 97]

const example_file: [u8] = embed "../../examples/facts.csv"

// Its nutrients are energy (kcal), protein (g), sodium (mg) and fiber (g). The header is line 1, so
// the oil is on line 7, and the last line is 9.
pub fn pantry(oil_protein: Str = "trace", oil_density: Str = "") -> Text {
  (example_file.utf8() else panic("the example file is UTF-8"))
    + "{oil},Sunflower oil,100 g,,{oil_density},899,{oil_protein},Tr,zero\n"
    + "{lemon_juice},Lemon juice,100 ml,,,7,0.3,1,trace mg per 1 serving\n"
    + "{stock_cube},Stock cube,1 serving,,,10,0.5,900,\n"
}
