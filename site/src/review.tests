import test_tabs { css, open_tab, wait }
import ./page_helpers {
  against_gannet, blue_wins_in_four, friends, headline, open_game, open_review, price, purses,
  red_wins_in_four, red_wins_in_three,
}
import ./record { Setup }

with test_tabs

test "the review opens at the first mistake, and tells each lot's story" {
  tab = open_review()
  expect tab.is_visible("Red paid 2 coins for B2")
  expect tab.texts(css(".report strong")) == [
    "A late wait, but not a mistake",
    "Blue waited too long at 3",
    "The purchase wasn’t a mistake",
  ]
  expect tab.texts(css(".late-wait p"))
    == ["Red let it drop at 4, which cost 1 coin. Red’s need rose from 13 to 14."]
  expect tab.texts(css(".lamp:has(.starred)")) == ["3", "2", "1", "0"]

  tab.click(css("[role=tab]", text: "Lot 3"))
  expect tab.texts(css(".report strong")) == ["Red overpaid at 10"]
  expect price(tab) == "10" and purses(tab) == ["4 coins", "20 coins"]
  expect tab.count(css(".taken")) == 2 and tab.texts(css(".chosen.side-red .name")) == ["C3"]
  expect tab.texts(css("[role=tab]:has(.flag)")) == ["Lot 1", "Lot 3"]
}

test "replaying a mistake goes back to just before it, and can be undone" {
  tab = open_review()
  tab.click(css("[role=tab]", text: "Lot 3"))
  tab.click("Replay")
  wait(2s)
  expect headline(tab) == "Red’s call" and price(tab) == "10"
  expect purses(tab) == ["14 coins", "10 coins"]
  tab.click("Undo")
  expect tab.count(css("[role=tab]")) == 6
}

test "the result counts each side's mistakes, and the computer's can't be replayed" {
  tab = open_game(against_gannet, [(2, 4), (4, 7), (10, 8), (4, 1), (8, 0)])
  expect tab.texts(css(".tally"))
    == ["You gave up 1 forced win.", "Old Gannet gave up 2 forced wins."]
  tab.click("Review the game")
  expect tab.is_visible("You overpaid at 10") and tab.is_visible("Replay")
  tab.click(css("[role=tab]", text: "Lot 5"))
  expect tab.is_visible("Old Gannet waited too long at 9") and not tab.is_visible("Replay")
  tab.click("Back to the result")
  tab.click("Play again")
  expect tab.count(css(".taken")) == 0 and purses(tab) == ["12 coins", "12 coins"]
}

test "the review closes when another tab starts a new game" {
  tab = open_review()
  open_tab("/").click("Play again")
  wait(2s)
  expect headline(tab) == "Red’s call" and tab.count(css(".report")) == 0
}

test "spending everything isn't called a mistake when waiting would have lost too" {
  tab = open_game(against_gannet, [(12, 4), (0, 0), (1, 1), (2, 2)])
  tab.click("Review the game")
  expect tab.texts(css(".report strong")) == ["A high price, but not a mistake"]
  expect tab.has_text(css(".report li"), "waiting would have saved 8 coins.")
}

test "a game with no mistakes says so" {
  tab = open_game(Setup { ..against_gannet, red_coins: 22 }, [(2, 4), (5, 0), (10, 8)])
  expect tab.texts(css(".tally"))
    == ["You never let a forced win slip.", "Old Gannet never had a forced win."]
  tab.click("Review the game")
  expect tab.is_visible("You paid 2 coins for B2") and tab.count(css(".flag")) == 0
}

// The mistakes and their figures come from a separate search, which shares no code with the book.
test "a long game on the large market has each mistake under its own lot" {
  set_time_limit(180s)
  tab = open_game(Setup { ..friends, hall: :large }, [
    (5, 13), (4, 10), (1, 6), (5, 12), (6, 1), (7, 8), (7, 14), (5, 4), (4, 2), (0, 5), (3, 0),
    (4, 11),
  ])
  expect tab.texts(css(".tally")) == ["Red gave up 3 forced wins.", "Blue gave up 2 forced wins."]
  tab.click("Review the game")
  expect tab.count(css("[role=tab]")) == 12
  expect tab.texts(css("[role=tab]:has(.flag)")) == ["Lot 5", "Lot 7", "Lot 9", "Lot 10"]
  expect tab.texts(css(".mistake p"))
    == ["Buying left 11 coins against a need of 13. Waiting would have kept a forced win."]

  tab.click(css("[role=tab]", text: "Lot 9"))
  expect tab.texts(css(".report strong")) == [
    "A late wait, but not a mistake",
    "The purchase wasn’t a mistake",
    "Red took the wrong stall",
  ]
  expect tab.texts(css(".late-wait p"))
    == ["Blue let it drop at 5, which cost 2 coins. Blue’s need rose from 19 to 21."]
  expect tab.texts(css(".mistake p"))
    == ["It left 2 coins against a need of 5. A1 or B2 would have kept a forced win."]

  tab.click(css(".row-link", text: "Lot 10"))
  expect tab.is_visible("Blue paid 0 coins for B2")
  expect tab.texts(css(".caption")) == ["Lot 10 sold at", "Worth about 5"]
  expect tab.texts(css(".mistake strong"))
    == ["Blue waited too long at 2", "Red waited too long at 1"]
  expect tab.texts(css(".mistake p")) == [
    "Buying would have forced a win, leaving 20 coins against a need of 14.",
    "Buying would have forced a win, leaving 1 coin against a need of 0.",
  ]
  expect tab.texts(css("tbody tr > :nth-child(3)")).join(" ")
    == "B4 C3 C2 A4 B1 A3 C4 A2 C1 B2 A1 D3"
  expect tab.texts(css("tbody tr > :nth-child(5)")).join(" ") == "2 3 2 3 3 3 5 5 5 5 11 3"
  expect tab.texts(css("tbody tr > :nth-child(7)")).join(" ")
    == "14 16 18 17 15 12 11 6 5 11 22 lost"

  tab.click(css(".mistake.side-red button"))
  expect tab.is_visible("You’re back in lot 10.") and tab.is_visible("Lot 10")
  expect headline(tab) == "Red’s call" and price(tab) == "1"
}

// At 6, Red could have bought B1 and won.
test "a purchase that blocks the rival's row isn't called a high price" {
  tab = open_game(friends, red_wins_in_four)
  tab.click("Review the game")
  tab.click(css("[role=tab]", text: "Lot 3"))
  expect tab.texts(css(".report strong")) == ["The purchase wasn’t a mistake"]
  expect not tab.has_text(css(".report li"), "saved")

  tab.click(css("[role=tab]", text: "Lot 2"))
  expect tab.texts(css(".late-wait p"))
    == ["Blue let it drop at 4, which cost 2 coins. Blue’s need rose from 16 to 18."]
}

test "late waits and high prices get no dot, no Replay and no place in the result's count" {
  tab = open_game(against_gannet, blue_wins_in_four)
  expect tab.texts(css(".tally"))
    == ["You never had a forced win.", "Old Gannet never let a forced win slip."]
  tab.click("Review the game")
  expect tab.texts(css(".late-wait p"))
    == ["You let it drop at 4, which cost 1 coin. Your need rose from 13 to 14."]
  expect tab.count(css(".flag")) == 0 and not tab.is_visible("Replay")
  tab.click(css("[role=tab]", text: "Lot 2"))
  expect tab.is_visible("A high price, but not a mistake") and not tab.is_visible("Replay")
}

test "both sides' late waits are reported, even the computer's, and one that no purse makes up for" {
  (setup, red, reds, blue) =
    each((friends, "Red", "Red’s", "Blue"), (against_gannet, "You", "Your", "Old Gannet"))
  tab = open_game(Setup { ..setup, red_coins: 20 }, red_wins_in_three)
  tab.click("Review the game")
  tab.click(css("[role=tab]", text: "Lot 3"))
  expect tab.texts(css(".late-wait p")) == [
    "{red} let it drop at 2, which cost 6 coins. {reds} need rose from 2 to 8.",
    "{blue} let it drop at 1, which cost 8 coins. {blue}’s need rose from 17 to “no purse is enough”, which counts as 25.",
  ]
}
