// Choosing from a list by a generated number.
pub fn pick<T: Copy>(choices: [T], choice: u8) -> T { choices[choice % choices.size] }
