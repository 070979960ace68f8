// Why a drawing can't be expanded, in words for the person who drew it.
pub data Refusal { reason: Text }

pub fn Refusal.new(take reason: Text) -> Refusal { Refusal { reason } }
