// What the clerk can have, or why they can't.

pub type Answer<T: Owned + Copy> = offer(T) | refusal(Text)

pub fn Answer.offered<T: Owned + Copy>(self) -> T? {
  if self is :offer(value) { value } else { none }
}

pub fn Answer.reason<T: Owned + Copy>(self) -> Text? {
  if self is :refusal(reason) { reason } else { none }
}
