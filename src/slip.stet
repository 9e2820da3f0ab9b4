// The sorts of slip that a trainee can make.
import ./journey { luggage_minutes }

pub table Slip | topic: Str              | advice: Str {
  delay        | "delays"                | "Add the delay to every time with a *."
  short_change | "changing time"         | "A change needs the full minutes."
  departed     | "trains that have gone" | "Check the boarding time."
  close_call   | "tight connections"     | "Exactly enough time is enough."
  slower       | "the fastest way"       | "Look for a later train, or a change."
  midnight     | "midnight"              | "After 23:59 comes 00:00, which is later."
  misreading   | "reading the table"     | "Check where each train stops."
  luggage      | "heavy luggage"         | "Add {luggage_minutes} minutes at every change."
}

// Whether there's any question on this slip for such a traveler.
pub fn Slip.applies(self, has_luggage: Bool) -> Bool { has_luggage or self is not :luggage }
