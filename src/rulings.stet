// What's recorded and shown of each decision that the jury makes.
import format { Flat }
import json { Json }
import unicode

// Older data may hold a reason that's invisible.
pub type SavedReason = Text
  where it.char_count() <= 2_000 and not unicode.trim(it).is_empty(),
    "must have 1 to 2,000 characters, and not be blank"

// A new reason. `is_blank` counts the zero-width characters too.
pub type Reason = SavedReason
  where not it.is_blank(), "must have 1 to 2,000 characters, and not be blank"

// The juror's name is copied, since they may be dismissed later.
pub data Ruling { reason: SavedReason, juror_id: Text, juror_name: Text, at: Moment }

// The fields that every kind of ruling ends with in a reply.
pub data RulingView is Json { reason: Text, ruled_by: Text, ruled_at: Moment }

pub fn Ruling.view(self) -> Flat<RulingView> {
  Flat(RulingView { reason: @reason, ruled_by: @juror_name, ruled_at: @at })
}

// Who locked an event's courses, and when. That needs no reason.
pub data Lock { juror_id: Text, juror_name: Text, at: Moment }
