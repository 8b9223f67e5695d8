// A query's reply to a clerk who asks for quotes.

// The offer is what they asked for, and a refusal says why there's none.
pub type Answer<T: Owned + Copy> = offer(T) | refusal(Text)

pub fn Answer.offered<T: Owned + Copy>(self) -> T? {
  if self is :offer(value) { value } else { none }
}

pub fn Answer.reason<T: Owned + Copy>(self) -> Text? {
  if self is :refusal(reason) { reason } else { none }
}
