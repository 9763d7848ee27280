// The entries on a bill: a charge for each ride, and a refund for each correction of one.
import ./cover { Ride, RideId }

// `cents` is what the rider was charged when `ride` was reported, and neither ever changes. The
// other fields are what its corrections come to, so that pricing needn't search through those.
pub data Charge { ride: Ride, cents: Int, corrected_end: Moment? = none, is_void: Bool = false }
  where ride.started_at <= (corrected_end else ride.ended_at) <= ride.ended_at

pub type Fix = void | end_at(Moment)
pub type Reason = Text where 1 <= it.size <= 200

pub data Correction { ride_id: RideId, fix: Fix, reason: Reason, made_at: Moment }

// `cents` is how far the bill's total fell when the correction was made.
pub data Refund { correction: Correction, cents: Int }

pub type BadCorrection = unknown_ride | voided | bad_length | not_shorter

pub fn Charge.corrected_ride(self) -> Ride {
  Ride { ..@ride, ended_at: @corrected_end else @ride.ended_at }
}

pub fn Charge.with_fix(self, fix: Fix) -> Charge {
  if @is_void { fail BadCorrection.voided }

  match fix {
    :void => Charge { ..self, is_void: true }
    :end_at(end) => {
      if end < @ride.started_at { fail BadCorrection.bad_length }
      if end >= @corrected_ride().ended_at { fail BadCorrection.not_shorter }
      Charge { ..self, corrected_end: end }
    }
  }
}

pub fn Refund.is_for(self, ride_id: Str, fix: Fix) -> Bool {
  @correction.ride_id == ride_id and @correction.fix == fix
}
