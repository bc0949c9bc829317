// Makes a valuation without running the tool, and describes it briefly.
import ../rates
import ../valuations { Amounts, Kind, Valuation, Work }
import ./samples { rates_header }
import ./values { email, ledger_of }

// Each text is an email of its own.
pub fn valuation_of(texts: [Str], rate_rows: Str, since: Int, kind: Kind = :ordinary) -> Valuation {
  ledger = ledger_of(List.filled_by(texts.size, at => email(texts[at], id: at)))
  valuations.value(ledger, rates.read(rates_header + rate_rows), kind, since, texts.size)
}

pub fn describe_amounts(amounts: Amounts) -> Text {
  "{amounts.previous} + {amounts.change()} = {amounts.current}"
}

fn describe_work(work: Work) -> Text {
  if work.payable == work.measured {
    "{work.measured}"
  } else {
    "{work.payable} of {work.measured}"
  }
}

pub fn describe_rows(valuation: Valuation) -> List<Text> {
  valuation.trades.flat_map(trade => trade.items).flat_map(item => item.rows.map(row => {
    work = "{describe_work(row.previous)} to {describe_work(row.current)} {row.unit.name}"
    amounts = row.pricing.map(pricing => describe_amounts(pricing.amounts)) else "no rate"
    "{item.code} {work}: {amounts}"
  }))
}
