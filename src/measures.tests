import ./grid { box }

test "measures may be listed together or apart" {
  expect parse(["delay=100, peak memory = -5", "rate=3"], ["rate"]) == [
    Measure { name: "delay", worst: 100 },
    Measure { name: "peak memory", worst: -5 },
    Measure { name: "rate", worst: 3, better: :higher },
  ]
}

test "a name may hold an equals sign, and may have spaces around it in --maximize" {
  expect parse(["load=high=7,cost=1,rate=3"], [" rate , load=high"]) == [
    Measure { name: "load=high", worst: 7, better: :higher },
    Measure { name: "cost", worst: 1 },
    Measure { name: "rate", worst: 3, better: :higher },
  ]
}

test "a mistake in the measures is refused" {
  item = each("b", "b=", "=1", "b=1.5", "b=9223372036854775808", "")
  expect parse(["a=1,{item}"], []) fails :malformed(_)
  expect parse(["a=1,a=2"], []) fails :repeated("a")
  expect parse([], []) fails :wrong_count(0)
  expect parse(["a=1"], []) fails :wrong_count(1)
  expect parse(["a=1,b=1,c=1,d=1,e=1"], []) fails :wrong_count(5)
  expect parse(["a=1,b=1"], ["c"]) fails :unknown("c")
}

test "a box reaches from the scores to the worst point" {
  measures = parse(["delay=10,rate=3"], ["rate"])
  expect box_of(measures, [4, 5]) == box(6, 2)
  expect box_of(measures, [10, 3]) == box(0, 0)
  expect box_of(measures, [11, 5]) is none
  expect box_of(measures, [4, 2]) is none
}

test "the widest margins fit" {
  measures = parse(["a={Int.max_value()},b={Int.min_value()}"], ["b"])
  widest = u64.max_value()
  expect box_of(measures, [Int.min_value(), Int.max_value()]) == box(widest, widest)
}
