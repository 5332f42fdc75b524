import test_tabs { BrowserTab, css, wait }
import ./page_helpers {
  against_gannet, answer, end_game, friends, gannet_match, headline, let_it_drop, open_game,
  pip_match, price, record_of, red_wins_in_four, six_lots, start_game, store_game,
}
import ./record { Setup }

with test_tabs

// All that's drawn from the book during a game, and all that's spoken.
const book_marks = ".need, .mark, .worth, .starred, .tag, .hint, .tally, [aria-label*=starred], [aria-label*=needs], [aria-label*=enough]"

fn shows_book(tab: BrowserTab) -> Bool {
  screen = tab.screen()
  tab.count(css(book_marks)) > 0
    or ["need", "worth", "star", "force", "enough"].any(word => screen.contains(word))
}

fn starts_closed(tab: BrowserTab) -> Bool {
  tab.click("New game")
  is_closed = tab.is_checked(css("input[aria-label=Closed]"))
  expect tab.is_checked(css("input[aria-label=Open]")) != is_closed
  expect tab.is_visible("Red needs 13 coins to force a win.")
  tab.click("Cancel")
  is_closed
}

test "a closed game shows nothing of the book and takes nothing back, until the book is opened" {
  tab = open_game(against_gannet)
  tab.click("Hints")
  expect shows_book(tab) and not starts_closed(tab)
  start_game(tab, ["Closed"])
  expect price(tab) == "12" and headline(tab) == "Your call" and not shows_book(tab)
  let_it_drop(tab)
  for _ in 0..2 {
    before = tab.screen()
    tab.press("u")
    tab.press("h")
    expect tab.screen() == before and price(tab) == "10" and not shows_book(tab)
    expect tab.is_disabled("Take back") and tab.is_disabled("Hints") and tab.is_checked("Hints")
    tab.reload()
    wait(1s)
  }

  tab.click("Open the book")
  answer(tab, true)
  for _ in 0..2 {
    expect tab.texts(css(".side-red .need")) == ["need 13"] and tab.count(css(".mark")) == 1
    expect tab.is_visible("This lot is worth about 4 coins.") and tab.count(css(".hint")) == 1
    expect tab.count(css(".starred")) > 0 and not tab.is_visible("Open the book")
    tab.reload()
    wait(1s)
  }

  tab.click("Take back")
  expect price(tab) == "12" and shows_book(tab) and starts_closed(tab)
}

test "friends see nothing of a closed book until the last stall is picked, and then the review" {
  played = record_of(Setup { ..friends, is_closed: true }, red_wins_in_four)
  tab = open_game(friends)
  tab.click("Hints")
  for move_count in 0..played.moves.size {
    store_game(tab, played.rewound(move_count))
    expect not shows_book(tab) and tab.is_disabled("Take back")
  }

  tab.click("A1, free")
  expect tab.texts(css(".tally"))
    == ["Red never let a forced win slip.", "Blue gave up 1 forced win."]
  tab.click("Review the game")
  expect tab.count(css("[role=tab]")) == 4 and tab.is_visible("Blue waited too long at 3")
}

test "the computer plays a closed game as it does an open one" {
  var endings = List<List<Text>>()
  for setup in [against_gannet, gannet_match] {
    tab = open_game(setup)
    while not tab.is_visible("Play again") {
      tab.click(if tab.is_visible("Take it") { "Take it" } else { "Let it drop" })
      if headline(tab) == "Pick your stall" { tab.click(css(".pitch.open:last-child")) }
      wait(3s)
    }

    endings.push(tab.texts(css(".held, .tally")))
    tab.close()
  }

  expect endings[0] == endings[1]
}

test "after a closed game, Take back and Replay lead to practice, with the book open" {
  tab = open_game(against_gannet)
  end_game(tab, pip_match, six_lots)
  expect headline(tab) == "Pip wins!"
  buttons: List<Text> = each(["Take back"], ["Review the game", "Replay"])
  for button in buttons { tab.click(button) }
  tab.reload()
  wait(1s)
  expect headline(tab) == "Your call" and shows_book(tab) and tab.is_enabled("Take back")
  expect starts_closed(tab)
}
