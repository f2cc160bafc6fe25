// One line of card activity, as the bank lists it.
import json { Json }
import time

pub type Status = pending | posted

// The bank gives no identifier, so two real purchases may be equal in every field.
pub data Entry {
  date: time.Date,
  amount: Int,  // In the currency's smallest unit. A refund has the opposite sign to a purchase.
  merchant: Text,
  status: Status,
}

pub Entry is Json

pub fn descriptions(entries: [Entry]) -> List<Text> { entries.map(entry => entry.merchant) }
