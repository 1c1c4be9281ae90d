// Returns a letter for the cell of each place.
fn cells(fold: Fold) -> Text {
  var letters = ""
  for place in 0..place_count { letters.push('a' + u8(fold.locate(place).0)) }
  letters
}

expect cells(:flat) == "aaaabbbbccccddddeeeeffffgggghhhhiiiijjjjkkkkllll"
expect cells(:mirror) == "aabbccddeeffgghhiijjkkllllkkjjiihhggffeeddccbbaa"
expect cells(:mirror_twice) == "abcdefghijkllkjihgfedcbaabcdefghijkllkjihgfedcba"
expect cells(:repeat_two) == "aabbccddeeffgghhiijjkkllaabbccddeeffgghhiijjkkll"
expect cells(:repeat_four) == "abcdefghijklabcdefghijklabcdefghijklabcdefghijkl"
expect Fold.flat.next() == :mirror and Fold.repeat_four.next() == :flat
