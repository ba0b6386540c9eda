// Something in the survey's files that the assistant has to put right.
pub data Mistake { message: Text }

pub fn mistake(message: Str) -> Mistake { Mistake { message } }

// Runs `work`, and adds the name of the file to any mistake that it finds.
pub fn in_file<T: Owned>(name: Str, work: fn() -> T fails Mistake) -> T {
  work() catch e { fail mistake("{name}: {e.message}") }
}
