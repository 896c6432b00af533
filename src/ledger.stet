// A job's money, in crowns.

// `costs` are paid from the purse as the job goes. `damages` are settled at the end, so a disaster
// can make a job lose money but can't stop the work.
pub type Ledger {
  pub readonly budget: Int,
  pub readonly salvage: Int = 0,
  pub readonly costs: Int = 0,
  pub readonly damages: Int = 0,
}
  // Nothing is bought on credit.
  claim @costs <= @budget + @salvage

pub fn Ledger.new(budget: u16) -> Ledger { Ledger { budget } }
pub fn Ledger.purse(self) -> Int { @budget + @salvage - @costs }
pub fn Ledger.profit(self) -> Int { @purse() - @damages }

// The same, in a proof's arithmetic, which can't overflow.
pub spec fn Ledger.balance(self) -> Int { @budget + @salvage - @costs - @damages }

// Returns false if the purse is too light.
pub fn Ledger.pay(edit self, amount: Int) -> Bool {
  claim result == (amount <= (old self).purse())
  claim self == if result { Ledger { ..old self, costs: old @costs + amount } } else { old self }

  if amount > @purse() { return false }
  @costs += amount
  true
}

pub fn Ledger.sell(edit self, amount: Size) { @salvage += amount }
pub fn Ledger.owe(edit self, amount: Size) { @damages += amount }

test "salvage pays for wages, and damage eats only the profit" {
  var ledger = Ledger.new(10)
  expect not ledger.pay(11)
  ledger.sell(5)
  ledger.owe(100)
  expect ledger.pay(15) and ledger.purse() == 0 and ledger.profit() == -100
}
