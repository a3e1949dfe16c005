// The seasons, in the order in which they're played.

// `cooling_in_the_dark` is how many times as fast a supper cools while its child can see no light.
pub table Season | title: Str | cooling_in_the_dark: Size {
  autumn         | "Autumn"   | 1
  winter         | "Winter"   | 3
}
