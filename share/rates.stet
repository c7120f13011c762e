// What a page is worth at each grade.
import json { Json }
import ./grades { Grade }

pub table Currency | code: Str {
  eur              | "EUR"
  gbp              | "GBP"
  usd              | "USD"
  chf              | "CHF"
}

// Every one of the currencies has a hundred of these to its unit.
pub type Cents = Int

pub type Money = Decimal(2)

// A price can't be zero, since a fee is divided by the value of a few pages.
pub type Price = Money where 0.01 <= it <= 10_000.00, "Enter a price from 0.01 to 10,000."

pub data Rates {
  currency: Currency,
  open: Price,
  light: Price,
  moderate: Price,
  dense: Price,
  crowded: Price,
} where open < light < moderate < dense < crowded, "Each grade has to pay more than the one before."

// A manager sets all of this, and everyone may read it.
pub Rates is Json

pub const starting_rates: Rates = Rates {
  currency: :eur,
  open: 8.00,
  light: 12.00,
  moderate: 18.00,
  dense: 26.00,
  crowded: 38.00,
}

pub fn Rates.price(self, grade: Grade) -> Cents {
  claim 1 <= result <= 1_000_000

  match grade {
    :open => @open.units
    :light => @light.units
    :moderate => @moderate.units
    :dense => @dense.units
    :crowded => @crowded.units
  }
}

pub proof fn each_grade_has_its_price(rates: Rates) {
  claim rates.price(:open) == rates.open.units
    and rates.price(:light) == rates.light.units
    and rates.price(:moderate) == rates.moderate.units
    and rates.price(:dense) == rates.dense.units
    and rates.price(:crowded) == rates.crowded.units
}

pub proof fn crowded_pages_pay_more(rates: Rates, simpler: Grade, harder: Grade) {
  claim if Int(simpler) < Int(harder) { rates.price(simpler) < rates.price(harder) }
}

expect Grade.all.map(grade => starting_rates.price(grade)) == [800, 1200, 1800, 2600, 3800]
