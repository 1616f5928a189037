const unit = Rect { left: 0, top: 0, right: 1, bottom: 1 }

expect unit.overlaps(unit)
expect not unit.overlaps(Rect { left: 1, top: 0, right: 2, bottom: 1 })
expect not unit.overlaps(Rect { left: 0, top: 1, right: 1, bottom: 2 })

// These cross like a plus sign, so neither has a corner inside the other.
expect Rect { left: -5, top: 0, right: 5, bottom: 1 }.overlaps(Rect { ..unit, top: -5, bottom: 5 })
