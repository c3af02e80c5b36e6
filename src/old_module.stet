// Calls the clinic's old Python module, legacy/telehealth.py. old_module.py answers the port.

import glue
import ./clinic { Slot, VisitType, Weights }
import ./time_of_day { Length, Minute, Span }

// Seconds, added up over some days.
pub data Totals { waiting: Size, idle: Size, overtime: Size }

pub data Spacing { gap: Minute, slots: List<Slot> }

// Invented days. They stay in Python, so playing a template only sends its slots.
pub foreign type Days

// Nothing else runs while these do, so they have no time limit.
pub port OldModule {
  Days.invent(
    sessions: [Span],
    visit_types: [VisitType],
    seed: Int,
    first: Int,
    count: Int,
  ) readonly -> Days fails glue.LibraryError

  Days.play(self, slots: [Slot]) readonly -> Totals fails glue.LibraryError
  Days.best_uniform_gap(self, order: [Size], step: Length, weights: Weights) readonly -> Spacing
    fails glue.LibraryError
}
