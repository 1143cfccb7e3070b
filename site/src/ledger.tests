expect [percent(0), percent(7), percent(205), percent(1000)] == ["0.0%", "0.7%", "20.5%", "100.0%"]
expect [change(80, 217), change(9, 4), change(5, 5)] == ["+13.7", "−0.5", "±0.0"]

test "a bite can be dropped, and then be eaten or drift away" {
  var ledger = Ledger(300, 100)
  ledger.move(:flesh, :dropped, 50)
  ledger.move(:scraps, :eaten(:bristles), 20)
  ledger.move(:scraps, :drifted, 5)
  expect Food.all.map(food => ledger.left(food)) == [550, 25, 300, 100]
  expect (ledger.eaten(), ledger.drifted, ledger.remaining()) == (20, 5, 975)
}

test "nobody is served more than is left" {
  var ledger = Ledger(300, 100)
  ledger.move(:oil, :eaten(:mats), 999)
  expect ledger.score(:mats) == 100 and ledger.left(:oil) == 0
}

test "nobody leads at first, and a tie has two leaders and no winner" {
  var ledger = Ledger(300, 100)
  expect ledger.leaders().is_empty() and ledger.winner() is none
  ledger.move(:oil, :eaten(:mats), 10)
  expect ledger.leaders() == [:mats] and ledger.winner() == :mats
  ledger.move(:flesh, :eaten(:hagfish), 10)
  expect ledger.leaders() == [:hagfish, :mats] and ledger.winner() is none
}
