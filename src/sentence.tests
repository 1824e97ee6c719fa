import server/scenarios
import ./main { check_answer }

fn beans_in(text: Str) -> Int {
  var sentence = Sentence.new(1, text)
  sentence.beans()
}

expect Sentence.new(1, "  Lay IT at 4,5.  # the eye").words == ["lay", "it", "at", "4", "5"]
expect Sentence.new(1, "# only a comment").remaining() == 0

test "beans are counted in digits or in words" {
  expect beans_in("one bean") == 1 and beans_in("25 beans") == 25
  expect beans_in(each("1,000,000 beans", "1 000 000 beans")) == 1_000_000
}

test "a count is a whole number from one to a million" {
  expect beans_in(each("0 beans", "-3 beans", "2.5 beans", "beans", "")) fails Mistake {
    shortage: :wording(:number, _, _),
    ..,
  }

  expect beans_in(each("1000001 beans", "99999999999999999999999 beans")) fails Mistake {
    shortage: :smaller_number,
    ..,
  }
}

test "a number that's spelled out can't have groups of digits" {
  expect beans_in("two 500 beans") fails Mistake { shortage: :wording(:number, some("two"), _), .. }
}

test "the seller says which word is missing" {
  var sentence = Sentence.new(3, "Trade 5 pebbles")
  sentence.example = "Trade 5 beans for a red disc."
  sentence.need(["trade"])
  _ = sentence.beans() catch mistake {
    expect mistake.line == 3
    expect mistake.reply()
      == "No hurry, friend. You are short of the word 'beans'. Where I listened for it, I heard "
        + "'pebbles'. You might say: Trade 5 beans for a red disc."
    return
  }

  expect false
}

test "thousands can have a comma, or a space in a number of beans" with scenarios {
  errand = """
    Xochitl brings 1,200 beans.
    Her grandfather brings 2 500 beans.
    Unroll a green mat 1,500 wide and 200 tall.
    Keep 1 bean back for the eye.
    Trade 3,699 beans for a brown egg.
    Lay the egg at 1,200, 100.
    Trade the eye for a black disc.
    Lay it at 1,200, 100.
    """
  check_answer("why - 1200 100", errand, """
    The black bean at 1200, 100 was placed by line 8: Lay it at 1,200, 100.
    Its way from the pouch:
      line 4  1 bean  kept back   Keep 1 bean back for the eye.
      line 7  1 bean  black disc  Trade the eye for a black disc.

    """)
}
