// The mornings of the guest's stay.

pub table Day | title: Str  | weather: Str {
  monday      | "Monday"    | "Bright and blowy. You knock, count five, and let yourself in."
  tuesday     | "Tuesday"   | "Drizzle. You knock, count five, and stand a moment in the doorway."
  wednesday   | "Wednesday" | "Fog, and the island has been taken away. You do Nineteen rather fast."
  thursday    | "Thursday"  | "Rain on the glass. The ferry is sounding its horn at nobody."
  friday      | "Friday"    | "Washed and clear. You can count the houses on Hallay."
  saturday    | "Saturday"  | "Flat calm. The list says that Twenty goes tomorrow, so whatever you have left to say, it's now."
  sunday      | "Sunday"    | "The door is on the latch. She has checked out."
}
