// Why a command can't go ahead, in words for the operator.
pub data Refusal { message: Text }

pub fn Refusal.new(take message: Text) -> Refusal { Refusal { message } }
