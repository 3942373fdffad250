expect Score { right: 1, total: 300 }.percent() == 1
expect Score { right: 2, total: 3 }.percent() == 67
expect Score { right: 0, total: 0 }.percent() is none
