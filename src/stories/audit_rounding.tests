// Audits what's written for stories with refunds that are a few cents out.
import ../money { Money }
import ./audit_books { audit_books }
import ./play_orders { Cents, Place, Step, played }
import ./play_part_refunds { Fee }
import ./play_rounding { Allowed, NearSteps, Slip, played_with_rounding, slip }

type SlippedSteps = List<(Step, Slip?)> where it.size <= 20

test "rounded refunds pass the audit, and still do after a run with another amount" (
  delivery: Cents,
  return_fee: Fee,
  place: Place,
  allowed: Allowed,
  steps: NearSteps,
  later: Allowed,
) {
  var story = played_with_rounding(delivery, return_fee, place, allowed, steps)
  audit_books(story)
  story.tolerance = Money.units(later)
  story.run()
  audit_books(story)
}

test "rounded refunds pass the audit among loose notes" (delivery: Cents, steps: SlippedSteps) {
  var story = played(delivery, [])
  story.tolerance = 0.05
  for (step, off) in steps {
    refunds_before = story.order.refunds.size
    story.play(step)
    if story.order.refunds.size > refunds_before and off is some(cents) { slip(edit story, cents) }
  }

  story.run()
  audit_books(story)
}
