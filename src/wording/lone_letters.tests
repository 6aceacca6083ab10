import server/scenarios
import ./trial { expect_as_written, expect_kept, try_answer }

test "she's told of a lone letter that was kept" with scenarios {
  expect_kept(
    each("A followed by C", "larger than B", "larger than A", "a-c", "A y C", "Vitamin C")
  )
  expect try_answer("vitamin B and @C").checks == ["line 7 kept: vitamin B and @C"]
}

test "marks, articles and letters that can't name an option need no check" with scenarios {
  expect_as_written(each("A mammal", "Half a whale", "Vitamin E", "B12", "Bébé"))
  marked = try_answer("@A followed by @C")
  expect marked.refusal is none and marked.checks.is_empty()
}
