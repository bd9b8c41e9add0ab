// Adding many numbers one at a time can be out by enough to break a tie between two peaks. So a
// list that's longer than this is added up by halves.
const longest_plain_sum = 32

// `plain_sum` adds up a short run of the items, and `add` joins the sums of two runs.
// allow(deep-input): the list is halved each time.
pub fn sum<Item, Sum: Plain>(
  items: [Item],
  plain_sum: fn([Item]) -> Sum,
  add: fn(Sum, Sum) -> Sum,
) -> Sum {
  decreases items.size

  if items.size <= longest_plain_sum { return plain_sum(items) }

  half = items.size / 2
  add(sum(items[..half], plain_sum, add), sum(items[half..], plain_sum, add))
}
