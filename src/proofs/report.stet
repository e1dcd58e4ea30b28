part of report

// Rounding `ticks / unit` to the nearest `1 / (scale * guard)`, and then to the nearest
// `1 / scale`, still rounds it up or down.
proof fn rounded_twice(ticks: Int, unit: Int, guarded: Int, guard: Int, shown: Int, scale: Int) {
  require unit > 0 and scale > 0 and guard >= 2
  require 2 * (guarded * unit - ticks * (scale * guard)).abs() <= unit
  require 2 * (shown * (scale * guard) - guarded * scale).abs() <= scale * guard
  claim is_rounding(shown, ticks * scale, unit)

  prove 2 * (shown * guard - guarded).abs() <= guard
}
