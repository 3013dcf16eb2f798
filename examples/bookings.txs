# Ann wants seats 1 and 2, and settles for seat 3 if Bob gets seat 2. No schedule is listed, so all
# of them are run.
table seats (seat, guest)

session ann snapshot per statement {
  a1: insert into seats values (1, 100)
      savepoint second
      insert into seats values (2, 100)
  a2: if failed { rollback to second; insert into seats values (3, 100) }
      commit
}

session bob snapshot per transaction {
  b1: select count(*) into @taken from seats where seat = 2
  b2: if @taken = 0 { insert into seats values (2, 200) }
  b3: commit
}
