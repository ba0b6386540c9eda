// Something in the survey's files that the assistant has to put right.
pub data Mistake { message: Text }

pub fn mistake(message: Str) -> Mistake { Mistake { message } }
