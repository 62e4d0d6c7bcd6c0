// Adds up a debt from one farmer's exchanges, and proves that it's the one in true_debts.stet.
part of state

// How many milkings a farmer is owed by another. It's negative if they're the one who owes. A debt
// is never saved, since it changes as days pass.
pub fn State.owed_to(self, farmer_id: Str, by: Str, today: Day) -> Int {
  claim result == truly_owed(self, farmer_id, by, today)

  counted = @counted_exchanges(farmer_id, today)
  counted.sum(((_, exchange)) => exchange.owed_to(farmer_id, by, today))
}

// A farmer's exchanges that count toward a debt. Each takes up a day of theirs, so there are few,
// however many proposals they've had.
pub fn State.counted_exchanges(self, farmer_id: Str, today: Day) -> List<(Text, Exchange)> {
  claim every id: Text {
    result.sum(row => difference(row.1, farmer_id, id, today))
      == truly_owed(self, farmer_id, id, today)
  }

  own = @exchanges_of(farmer_id)
  prove true_debts.has_no_id_twice(own) and true_debts.has_no_id_twice(@exchanges.entries())
  prove every row in own {
    any other in @exchanges.entries() { identical(other, row) }
  }

  prove every row in @exchanges.entries() {
    row.1.side_of(farmer_id) is none or any other in own { identical(other, row) }
  }

  prove every id: Text {
    own.sum(row => difference(row.1, farmer_id, id, today))
      == truly_owed(self, farmer_id, id, today)
  } by {
    true_debts.adds_up_alike(
      own,
      @exchanges.entries(),
      row => difference(row.1, farmer_id, id, today),
    )
  }

  own.filter(((_, exchange)) => exchange.terms.counts_toward_debt(today))
}

// What this exchange adds to one farmer's debt to another, which is nothing unless it's theirs.
pub fn Exchange.owed_to(self, farmer_id: Str, by: Str, today: Day) -> Int {
  claim result == difference(self, farmer_id, by, today)

  side = @side_of(farmer_id) else return 0
  if @farmer(side.other()) == by { @terms.owed_to(side, today) } else { 0 }
}
