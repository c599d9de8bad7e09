pub table Tool | label: Str    | advice: Str {
  finger       | "Fingertip"   | "Press a pocket, and hold it until it gives."
  pin          | "Rolling pin" | "Hold the pin down, and drive it along the sheet."
  wring        | "Wring"       | "Take hold anywhere, and drag to twist it tighter."
  needle       | "Needle"      | "Tap a pocket to prick it."
}
