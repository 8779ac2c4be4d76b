// Adds refunds that are a few cents out to a story, whose runs have `--rounding`.
import ../money { Money }
import ./play_orders { Cents, Detail, Pick, Place, Story }
import ./play_part_refunds { Fee, PartRefund, PartStep, play_refund, played_with_parts }

pub type Allowed = Int where 0 <= it <= 5
pub type Slip = Int where -6 <= it <= 6

pub type NearRefund = goods(Pick, Pick?, Detail, Fee?) | any_kind(PartRefund)
pub type NearStep = exact(PartStep) | near(NearRefund, Slip)
pub type NearSteps = List<NearStep> where it.size <= 12

// Changes the amount of the last refund, which no run has seen yet.
pub fn slip(edit story: Story, cents: Slip) {
  edit refund = story.order.refunds[story.order.refunds.size - 1]
  refund.amount = Money.units(max(refund.amount.units + cents, 0))
}

pub fn play_near(edit story: Story, near: NearRefund) {
  plan = match near {
    :any_kind(given) => given
    :goods(first, second, detail, fee) => PartRefund {
      first,
      second,
      detail,
      keeping: if fee is some(noted) { :noted(noted) } else { :no_fee },
      allowance: none,
      goodwill: none,
      takes_off_debt: false,
    }
  }

  play_refund(edit story, plan)
}

pub fn played_with_rounding(
  delivery: Cents,
  return_fee: Fee,
  place: Place,
  allowed: Allowed,
  steps: [NearStep],
) -> Story {
  var story = played_with_parts(delivery, return_fee, place, [])
  story.tolerance = Money.units(allowed)
  for step in steps {
    match step {
      :exact(:usual(usual)) => story.play(usual.without_loose_note())
      :exact(:refund(plan)) => play_refund(edit story, plan)
      :near(near, cents) => {
        play_near(edit story, near)
        slip(edit story, cents)
      }
    }
  }

  story.run()
  story
}
