import ./samples { sale_of }

test "a buyer pays for the pieces that she gets, and not for those she waits for" {
  queues = sale_of(["Rina,1 nibo", "Mita,1 ar 2 3 4 nibo", "Mita,2 nibo", "Mita,3 cancel"]).queues
  bundle = Bundle.new(queues, 1)
  expect bundle == Bundle { pieces: [1, 3], waiting: [0] }
  expect bundle.total(queues) == 1250 + 1850
}

test "a bundle isn't final while an unclear comment might change it" {
  current = sale_of(["Rina,1 nibo?", "Mita,1 nibo", "Dipa,2 nibo"])
  expect not is_final(current, 0) and not is_final(current, 1) and is_final(current, 2)
}
