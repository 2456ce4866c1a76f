import ./stock as stock_list

fn shelf() -> List<Item> {
  stock_list.parse("id,value,resistance,count\nA,1 uF,,3\nB,2 uF,,4\nC,3 uF,,1").items
}

test "a part that's used twice is bought four times" {
  expect purchases(shelf(), [1, 0, 1])
    == some([Purchase { item: 0, quantity: 2 }, Purchase { item: 1, quantity: 4 }].list())
}

test "enough for one speaker isn't enough" {
  expect purchases(shelf(), [2]) is none
  expect purchases(shelf(), [0, 0]) is none
  expect purchases(shelf(), [3]) is none
}
