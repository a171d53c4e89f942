import locale
import ../../share/money { currency, Money }

// Whole amounts have no cents, as on a price tag.
pub fn dollars(amount: Money) -> Text {
  locale.money(F64(amount), currency, decimals: if amount.units % 100 == 0 { 0 } else { 2 })
}
