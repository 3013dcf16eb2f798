# Two withdrawals from one account, which can't afford both.
table accounts (id, balance) values (1, 100)

session ann snapshot per statement {
  a1: select balance into @seen from accounts where id = 1
  a2: if @seen >= 70 { update accounts set balance = @seen - 70 where id = 1 }
  a3: commit
}

session bob snapshot per transaction {
  b1: update accounts set balance = balance - 50 where id = 1 and balance >= 50
  b2: commit
}

schedule a1 b1 a2 b2 a3
schedule a1 a2 b1 a3 b2
