// The entries on a bill: a charge for each ride, and a refund for each correction of one.
import ./cover { Ride, RideId }

// An entry's place in the order that all bills' entries were saved (state/serials.stet).
pub type Serial = Int

// `cents` is what the rider was charged when `ride` was reported, and neither ever changes. The
// next two fields are what its corrections come to, so that pricing needn't search through those.
pub data Charge {
  ride: Ride,
  cents: Int,
  corrected_end: Moment? = none,
  is_void: Bool = false,
  serial: Serial = 0,
} where ride.started_at <= (corrected_end else ride.ended_at) <= ride.ended_at

pub type Fix = void | end_at(Moment)
pub type Reason = Text where 1 <= it.size <= 200

pub data Correction { ride_id: RideId, fix: Fix, reason: Reason, made_at: Moment }

// `cents` is how far the bill's total fell when the correction was made.
pub data Refund { correction: Correction, cents: Int, serial: Serial = 0 }

pub type BadRide = id_in_use | too_many_rides
pub type BadCorrection = unknown_ride | voided | bad_length | not_shorter

pub fn Charge.corrected_ride(self) -> Ride {
  claim result.id == @ride.id and result.started_at == @ride.started_at
  claim result.ended_at == if @corrected_end is some(end) { end } else { @ride.ended_at }

  Ride { ..@ride, ended_at: @corrected_end else @ride.ended_at }
}

// The ride stands, and the fix voids it or gives it an earlier end that isn't before its start.
pub spec fn Charge.accepts_fix(self, fix: Fix) -> Bool {
  not @is_void and match fix {
    :void => true
    :end_at(end) => @ride.started_at <= end < (@corrected_end else @ride.ended_at)
  }
}

// The fix is still in effect, though a later one may have gone further.
pub spec fn Charge.heeds(self, fix: Fix) -> Bool {
  match fix {
    :void => @is_void
    :end_at(end) => @corrected_end is some(present) and present <= end
  }
}

// It has the parts of the `earlier` charge that no correction changes.
pub spec fn Charge.keeps(self, earlier: Charge) -> Bool {
  @ride == earlier.ride and @cents == earlier.cents and @serial == earlier.serial
}

// This is the `earlier` charge with that fix, and no other change.
pub spec fn Charge.is_fixed_from(self, earlier: Charge, fix: Fix) -> Bool {
  earlier.accepts_fix(fix) and @keeps(earlier) and match fix {
    :void => @is_void and @corrected_end == earlier.corrected_end
    :end_at(end) => not @is_void and @corrected_end == end
  }
}

pub fn Charge.with_fix(self, fix: Fix) -> Charge {
  claim succeeds == @accepts_fix(fix)
  claim if succeeds { result.is_fixed_from(self, fix) }

  if @is_void { fail BadCorrection.voided }

  match fix {
    :void => Charge { ..self, is_void: true }
    :end_at(end) => {
      if end < @ride.started_at { fail BadCorrection.bad_length }
      if end >= @corrected_ride().ended_at { fail BadCorrection.not_shorter }
      Charge { ..self, corrected_end: end }
    }
  }
}

pub fn Refund.is_for(self, ride_id: Str, fix: Fix) -> Bool {
  @correction.ride_id == ride_id and @correction.fix == fix
}
