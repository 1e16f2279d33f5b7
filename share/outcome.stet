// What becomes of a year, and how the chart and the download word it.
import ./horizon { Horizon }

pub type Outcome = subscribed | owned | lost | not_held

pub fn Outcome.label(self, horizon: Horizon) -> Text {
  match self {
    :subscribed => "Kept by a contract"
    :owned => "Kept by permanent rights"
    :lost => "Lost"
    :not_held => "Not held {horizon.when()}"
  }
}
