// What's reported for a stretch, and the terms that claims use for it.
import ./fields { Field }
import ./search { Outcome }

// What became of the stretch from byte `start` up to byte `end`.
pub data Finding { start: Size, end: Size, outcome: Outcome, field: Field? = none }
  where start <= end

// Turns a repair into a flag, since it isn't safe to make.
pub fn Finding.held(self) -> Finding {
  if @outcome is :flagged(_) { return self }
  Finding { ..self, outcome: :flagged(:would_be_markup) }
}

pub spec fn writes_ascii(finding: Finding) -> Bool {
  match finding.outcome {
    :repaired(made) => made.after.bytes.is_ascii()
    :flagged(_) => true
  }
}

pub spec fn is_same_or_held(finding: Finding, earlier: Finding) -> Bool {
  identical(finding, earlier)
    or (earlier.outcome is :repaired(_)
      and finding.outcome is :flagged(:would_be_markup)
      and finding.start == earlier.start
      and finding.end == earlier.end
      and finding.field == earlier.field)
}

pub spec fn is_part_of(part: Finding, whole: Finding) -> Bool {
  whole.start <= part.start
    and part.end <= whole.end
    and (part.field is none or whole.field is not none)
    and (part.outcome is :flagged(_) or whole.outcome is :repaired(_))
}
