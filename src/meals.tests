import ./samples { leeds }

test "with nothing provided, the whole allowance is paid" {
  expect meals_for(leeds, []) == Meals { full_allowance: 50, deductions: [], paid: 50 }
}

test "a meal that's reported twice is deducted once" {
  expect meals_for(leeds, [:lunch, :lunch])
    == Meals { full_allowance: 50, deductions: [Deduction { meal: :lunch, amount: 12 }], paid: 38 }
}

test "with every meal provided, incidentals are left" {
  expect meals_for(leeds, [:dinner, :breakfast, :lunch, :dinner]).paid == 5
}
