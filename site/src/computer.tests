test "a gentle opponent writes a true claim, and a sharp one also ruins yours" {
  var duel = Duel { opening: [2, 7, 2], seats: 2, rounds: 3 }
  duel.write(0, 0, Pair { count: 3, digit: 2 })
  gentle = best_pairs(duel, :gentle).map(claims.written)
  expect gentle.has("1 9") and not gentle.has("3 2") and not gentle.has("9 9")
  expect best_pairs(duel, :sharp).map(claims.written).sorted() == ["2 3", "2 7", "4 2"]
}
