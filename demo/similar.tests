import ./plain

test edit_distance {
  "kitten", "sitting", 1 => 3
  "abcdef", "cdefab", 1  => 6
  "abcdef", "cdefab", 2  => 4
  "", "abc", 0           => 3
  "abc", "", 0           => 3
  "", "", 0              => 0
}

test "an alignment says what to do with each byte" {
  expect alignment("kitten", "sitting", 1)
    == [:replace, :keep, :keep, :keep, :replace, :keep, :insert]
  expect alignment("xab", "ab", 0) == [:delete, :keep, :keep]
  expect alignment("", "ab", 0) == [:insert, :insert]
}

type Letter = u8 where it < 3
type Letters = List<Letter> where it.size <= 60
type Slack = Int where 0 <= it <= 12

test "an alignment turns one text into the other, in as few edits as a plain loop finds" (
  from: Letters,
  to: Letters,
  slack: Slack,
) {
  (a, b) = (from.map(letter => u8(letter)), to.map(letter => u8(letter)))
  edits = alignment(a, b, slack)
  var used = 0, made = List<u8>()
  for step in edits {
    if step is not :delete {
      made.push(if step is :keep { a[used] } else { b[made.size] })
    }

    if step is not :insert { used += 1 }
  }

  distance = edit_distance(a, b, slack)
  expect used == a.size and made == b and edits.count(step => step is not :keep) == distance
  expect distance == plain.similar_edit_distance(a, b, slack)
  if distance <= 2 * slack + (a.size - b.size).abs() {
    expect distance == plain.edit_distance(a, b)
  }
}
