test "each snapshot sees the value of its own time" {
  var sizes = Versions<Text, Int>.new()
  expect sizes.set("a", 10, 1, 0) == :nothing
  expect sizes.set("a", 20, 2, 1) == :kept(1)
  expect sizes.set("a", none, 3, 2) == :kept(2)
  expect sizes.set("a", 40, 4, 3) == :kept(3)
  expect sizes.at("a", 0) is none and sizes.at("a", 1) == 10 and sizes.at("a", 2) == 20
  expect sizes.at("a", 3) is none and sizes.at("a", 4) == 40 and sizes.latest("a") == 40

  expect sizes.forget("a", 2) == 20
  expect sizes.at("a", 1) == 10 and sizes.at("a", 3) is none
}

test "a value that no snapshot can see is dropped at once" {
  var sizes = Versions<Text, Int>.new()
  _ = sizes.set("a", 10, 1, none)
  expect sizes.set("a", 20, 2, none) == :dropped(10)
  expect sizes.set("a", 30, 3, 1) == :dropped(20)
  expect sizes.set("a", none, 4, 1) == :dropped(30)
  expect sizes.key_count() == 0
}

test "a removed key is remembered until its last value is forgotten" {
  var sizes = Versions<Text, Int>.new()
  _ = sizes.set("a", 10, 1, none)
  _ = sizes.set("a", none, 2, 1)
  expect sizes.any_at(1, (_, _) => true) and not sizes.any_at(2, (_, _) => true)
  expect sizes.remembers("a") and sizes.forget("a", 1) == 10 and not sizes.remembers("a")
}
