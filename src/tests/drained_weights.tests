// A drained weight takes the place of the net one.
import ./titles { conflicting, expect_answer, grams, marked }

test "a drained weight is used in place of the net one" {
  title = each(
    "Beans 400g (240g drained)",
    "Beans net wt 400g drained wt. 240g",
    "Beans 240g drained 400g net",
    "Beans 400g (Drained Weight: 240g)",
    "Beans 240g (drained), 400g",
    "Beans, drained 240g",
    "Gherkins 500ml, drained 240g",
    "400g Peas & Carrots, 240g drained",
    "Tuna 3 x 110g (80g drained)",
    "Tuna 3 x 110g (240g drained)",
    "Tuna 3 x 110g, drained 3 x 80g",
    "Tuna 110g (80g drained), pack of 3",
    "Pears 2 pieces 500g (240g drained)",
    "Beans 14 oz (400g), drained 8.5 oz (240g)",
    "Beans 400g (240g/8.5 oz drained)",
  )

  expect_answer(title, grams(240))
}

test "a drained weight that can't be right" {
  expect_answer(
    each(
      "240g (400g drained)",
      "3 x 80g (250g drained)",
      "400g (240g drained, drained 250g)",
      "400g (240ml drained)",
      "400g 500g (240g drained)",
    ),
    conflicting,
  )
}

test "a net weight is only marked if it gives the number of cans" {
  expect marked("Beans 400g (240g drained)") == "Beans 400g («240g drained»)"
  expect marked("Tuna 3 x 110g (80g drained)") == "Tuna «3 x 110g» («80g drained»)"
}
