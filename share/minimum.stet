// A season's minimum stay, as the clerk is told of it.

pub data Minimum { season_name: Text, nights: Int }

pub fn Minimum.refusal(self) -> Text {
  "That stay is too short. {@season_name} has a minimum of {@nights} nights."
}
