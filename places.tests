expect number_places(["home", "faq", "home", "mail", "faq"]) == [0, 1, 0, 2, 1]
expect next_visits([0, 1, 0, 3, 1, 0]) == [2, 4, 5, 6, 6, 6]
expect next_visits([]).is_empty()
