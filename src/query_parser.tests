import scan

const stock = Table { id: 0, name: "stock", columns: ["id", "count"] }

fn parse(text: Str) -> Query? {
  var input = Reader.new(text), variables = Set<Text>()
  variables.add("@x")
  parse_query(edit input, [stock], edit variables)
}

fn mistake(text: Str) -> Text {
  _ = parse(text) catch scan.ParseError(e) { return "{e.column}: {e.message}" }
  "none"
}

test "each kind of query" {
  is_first: Condition = :compare(:column("id"), :equal, :literal(1))
  expect parse("delete from stock where id = 1")
    == Query { source: stock, verb: :delete, filter: is_first }
  expect parse("insert into stock values (1, @x)")?.verb
    == :insert([[:literal(1), :variable("@x")]])
  expect parse("UPDATE stock SET count = 0")?.verb
    == :update([Assignment { column: 1, value: :literal(0) }])
  expect parse("select count(*), sum(count) into @a, @b from stock for update")?.verb
    == :select(Select {
      output: :totals([:literal(1), :column("count")]),
      into: ["@a", "@b"],
      locking: :for_update,
    })

  expect parse("select * from stock") == parse("select id, count from stock")
  expect parse("commit") is none
}

test "names are checked" {
  expect mistake("select * from Stock") == "15: no table 'Stock' is declared above"
  expect mistake("select price from stock") == "8: stock has no column 'price'"
  expect mistake("select @y into @y from stock") == "8: no earlier select of this session sets @y"
  expect mistake("insert into stock values (1, id)")
    == "30: a column can't be used here: did you mean @id?"
}

test "shapes are checked" {
  expect mistake("select * into @a from stock") == "10: expected 2 variables"
  expect mistake("select id, count(*) from stock")
    == "12: count and sum can't be mixed with other values"
  expect mistake("insert into stock values (1)") == "26: a row of stock has 2 values"
  expect mistake("update stock set id = 2") == "18: a key can't be updated: delete and insert"
  expect mistake("update stock set count = 1, count = 2") == "29: 'count' is set twice"
  expect mistake("select * from stock for update skip;") == "36: expected 'locked', but found ';'"
}
