// WELD_DISTANCE, which says how far a point may be from the point that it's welded to, or the edge
// that it's attached to.
import settings
import ./grid { Distance }

pub data Reach { steps: Distance }

pub fn Reach.from_settings() -> Reach {
  Reach { steps: settings.int("WELD_DISTANCE", 0, grid.max_distance) else 10 }
}

// Main reads the setting once, and gives it to the handlers.
pub fn distance() -> Distance { settings.Given<Reach>.get().steps }
