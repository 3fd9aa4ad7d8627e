import ../grain { Stuff }

fn mark(stuff: Stuff, true_year: Int, apparent_year: Int) -> Mark {
  Mark { event: true_year, stuff, true_year, apparent_year, grains: 9 }
}

fn verdict_on(marks: [Mark]) -> Text { verdict(marks, mixups_among(marks)) }

test "the verdict names the worst mix-up, if there's one" {
  (red, shell) = (mark(:red_ash, 100, 90), mark(:white_shell, 130, 95))
  expect verdict_on([red]) == "There are too few events here to put in order."
  expect verdict_on([red, shell]) == "All 2 events read in their true order."
  expect verdict_on([red, shell, mark(:food, 170, 60)])
    == "The food looks older than the white shell, but it fell 40 years later."
}
