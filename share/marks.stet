// How an offer's added claims differ from an earlier offer's. They're matched by their exact
// wording, wherever they stand, so a rewording is one that's removed and one that's new.
import ./money { Amount }
import ./terms { PricedClaim }

pub type Mark = unchanged | new | was(deduction: Amount)

pub fn mark_for(added: PricedClaim, earlier: [PricedClaim]) -> Mark {
  claim (result is :new) == every other in earlier { other.text != added.text }
  claim if result is :was(deduction) {
    deduction != added.deduction and earlier.has(PricedClaim { ..added, deduction })
  }

  // Nothing slips past its reader: a claim with no mark was there before, at the same amount.
  claim if result is :unchanged { earlier.has(added) }

  same = earlier.first_where(it => it.text == added.text) else return :new
  if same.deduction == added.deduction { :unchanged } else { :was(same.deduction) }
}

pub fn removed(earlier: [PricedClaim], now: [PricedClaim]) -> List<PricedClaim> {
  claim every gone in result { earlier.has(gone) }
  claim every before in earlier {
    result.has(before) == every kept in now { kept.text != before.text }
  }

  earlier.filter(before => not now.any(it => it.text == before.text))
}
