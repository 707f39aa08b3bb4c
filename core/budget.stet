// How much a batch of layers has peeled, and how much it may.

// A count of layers, and of all the points in them.
pub data Peeled { layers: Size = 0, points: Size = 0 }

pub type Budget = unlimited | up_to(Size)

pub inline fn Budget.allows(self, amount: Size) -> Bool { @cap(amount) == amount }

// As much of an amount as the budget allows.
pub inline fn Budget.cap(self, amount: Size) -> Size {
  if self is :up_to(most) { min(amount, most) } else { amount }
}

// What's left once some has been spent.
pub inline fn Budget.after(self, spent: Size) -> Budget {
  proved require @allows(spent)

  if self is :up_to(most) { :up_to(most - spent) } else { :unlimited }
}
