// What a clinic is told when no old template can be made for it.

// What the slots were being fitted around.
pub type Obstacle = breaks | booking_rules

pub type FitError =
  | impossible(Obstacle)  // every order was ruled out
  | gave_up(Obstacle)     // there were too many orders to try, so one may still fit

pub fn FitError.message(self) -> Text {
  advice = "give a day that fits as current_template"
  match self {
    :impossible(:breaks) => "no order of the slots fits between the breaks"
    :impossible(:booking_rules) => "no template keeps the booking rules"
    :gave_up(:breaks) => "gave up fitting the slots between the breaks: {advice}"
    :gave_up(:booking_rules) => "gave up fitting the slots to the booking rules: {advice}"
  }
}
