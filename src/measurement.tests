fn degree_of(text: Str) -> Text {
  if is_certain(text) { return "certain" }
  if is_likely(text) { return "likely" }
  if before_possible(text) is none { "none" } else { "possible" }
}

test degree_of {
  "about 40 K"  => "certain"
  "about 1.5 V" => "certain"
  "about +1 V"  => "certain"
  "at 4 K"      => "likely"
  "at 900C"     => "likely"
  "about 4 K"   => "possible"
  "about 900C"  => "possible"
  "about -4K"   => "possible"
  "at 40 S"     => "none"
  "at K"        => "none"
}
