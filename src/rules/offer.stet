// Offers, and the openings that they hold.
import json { Json }
import sql { Row }
import ../access { ApplicationId, OfferId }

pub table OfferStatus | holds_opening: Bool {
  outstanding         | true
  accepted            | true
  declined            | false
  withdrawn           | false
}

pub OfferStatus is Json
pub OfferStatus is Row

pub data Offer is Json, Row {
  id: OfferId,
  application_id: ApplicationId,
  status: OfferStatus,
  made_at: Moment,
}

// How many of a vacancy's offers hold an opening.
pub data OfferCounts is Row { outstanding: Size, accepted: Size }

pub fn OfferCounts.total(self) -> Int { @outstanding + @accepted }

pub fn OfferCounts.plus(self, other: OfferCounts) -> OfferCounts {
  claim result.total() == @total() + other.total()

  OfferCounts {
    outstanding: @outstanding + other.outstanding,
    accepted: @accepted + other.accepted,
  }
}
