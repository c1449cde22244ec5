expect spendable([200, 0, 300], each(500, 599)) == 500
expect spendable([200, 300, 7], 599) == 599
expect spendable([200], 199) == 0
expect spendable([0, 0], 5) == 5
expect spendable([Int.max_value()], Int.max_value()) == Int.max_value()
