// What a step takes from the parent, and what a slot has to offer.

pub table Place | label: Str {
  home          | "at home"
  shops         | "near shops"
}

pub type Minutes = Int where 1 <= it <= 720, "Enter from 1 to 720 minutes."

pub type Hours = Int where 0 <= it <= 72, "Enter from 0 to 72 whole hours."
