// Everything that can be proposed for lunch.

pub table Dish | title: Str    | is_plural: Bool {
  noodles      | "noodles"     | true
  pears        | "pears"       | true
  lentils      | "lentils"     | true
  yogurt       | "yogurt"      | false
  berries      | "berries"     | true
  soup         | "barley soup" | false
  cake         | "cake"        | false
}
