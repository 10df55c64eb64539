import ./helpers { bill_of, code_of }

test "codes and bills share the quota, and get back what's replaced or removed" {
  var library = Library { room: 100 }
  library.put_code("harbor", code_of([]), 60)
  library.put_code("harbor", code_of([]), 70)
  library.put_bill(bill_of("HB1", []), 20)
  library.put_bill(bill_of("HB1", []), 30)
  expect library.put_bill(bill_of("SB2", []), 1) fails CallError { error: :full, .. }
  expect library.put_code("harbor", code_of([]), 71) fails CallError { error: :full, .. }
  expect library.fetch("harbor", ["HB1"]).bills.size == 1

  library.remove_code("harbor")
  library.remove_bill("HB1")
  expect library.room == 100
  expect library.remove_bill("HB1") fails CallError { error: :not_found, .. }
}
