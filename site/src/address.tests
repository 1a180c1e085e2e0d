// Which shift a link opens, and what the address says afterward.
import test_tabs { css, open_tab, wait }
import ./cars { car_at }
import ./helpers { hint_button, jobs_wanted, ring_up, serve_car, standing }

with test_tabs

test "a link deals the same cars as reaching that shift by playing" {
  tab = open_tab("/")
  serve_car(tab, "oil fair waters")
  tab.click("Next shift")
  friend = open_tab("/?day=2", browser: "phone")
  expect standing(friend) == "Shift 2, Car 1 of 8, Tips $0.00"
  expect jobs_wanted(friend) == jobs_wanted(tab)
  friend.visit("/?rush=7")
  expect standing(friend) == "Shift 7, Car 1, Tips $0.00, Next in 45s"
}

test "a link that names no shift opens the usual one" {
  tab = open_tab(each("/?day=0", "/?day=1000000", "/?rush=soon", "/?night=3"))
  expect standing(tab) == "Shift 1, Car 1 of 8, Tips $0.00"
}

test "a link to the shift that's under way carries on with it" {
  tab = open_tab("/")
  serve_car(tab, "waiter oil")
  tab.visit("/?day=1")
  expect standing(tab) == "Shift 1, Car 2 of 8, Tips $0.75"
}

test "a reload doesn't go back to a linked shift that's been left behind" {
  tab = open_tab("/?day=1")
  serve_car(tab, "oil fair waters")
  tab.click("Next shift")
  tab.reload()
  expect standing(tab) == "Shift 2, Car 1 of 8, Tips $0.00"
}

test "a link opens the shift that it names, at either end of the numbers" {
  (mode, number) = (each(Mode.day, Mode.rush), each(1, 12, 999_999))
  tab = open_tab("/?{mode.name}={number}")
  expect standing(tab).starts_with("Shift {number}, Car 1")
  expect jobs_wanted(tab) == car_at(mode, number, 0).order.join(" ").upper_ascii()
}

test "a friend's link leaves my day shift alone, and is kept apart" {
  tab = open_tab("/")
  serve_car(tab, "waiter oil")
  tab.visit("/?day=3")
  serve_car(tab, "fan mirror")
  tab.reload()
  expect standing(tab) == "Shift 3, Car 2 of 8, Tips $1.00"
  tab.visit("/")
  expect standing(tab) == "Shift 1, Car 2 of 8, Tips $0.75"
  expect jobs_wanted(tab) == "TUNE RIMS RINSE"
  tab.visit("/?day=3")
  expect standing(tab) == "Shift 3, Car 2 of 8, Tips $1.00"
}

test "a linked rush hour leads back to my own, and leaves its number alone" {
  tab = open_tab("/?rush=3")
  serve_car(tab, "valve axle wax wow")
  expect tab.texts(css(".choices .primary")) == ["Back to my shift"]
  tab.click("Back to my shift")
  expect standing(tab) == "Shift 1, Car 1, Tips $0.00, Next in 45s"
  tab.visit("/")
  tab.click("Rush hour")
  expect standing(tab) == "Shift 1, Car 1, Tips $0.00, Next in 45s"
}

test "a linked day shift stays linked through a repeat, and its summary leads back to my own" {
  tab = open_tab("/")
  serve_car(tab, "waiter oil")
  tab.visit("/?day=3")
  serve_car(tab, "fan air mirror wow")
  tab.click("Try this one again")
  tab.reload()
  expect standing(tab) == "Shift 3, Car 1 of 8, Tips $0.00"
  serve_car(tab, "fan air mirror wow")
  tab.click("Back to my shift")
  expect standing(tab) == "Shift 1, Car 2 of 8, Tips $0.75"
  tab.reload()
  expect standing(tab) == "Shift 1, Car 2 of 8, Tips $0.75"
}

test "a reload keeps a linked day shift, even after a rush hour" {
  tab = open_tab("/?day=3")
  serve_car(tab, "fan mirror")
  tab.click("Rush hour")
  serve_car(tab, "chef gains")
  tab.reload()
  expect standing(tab) == "Shift 3, Car 2 of 8, Tips $1.00"
}

test "a reload goes to a linked rush hour only while that's showing" {
  tab = open_tab("/?rush=3")
  tab.click("Day shift")
  tab.click("Rush hour")
  tab.reload()
  expect standing(tab).starts_with("Shift 3, Car 1,")
  tab.click("Day shift")
  serve_car(tab, "waiter oil")
  tab.reload()
  expect standing(tab) == "Shift 1, Car 2 of 8, Tips $0.75"
}

test "a link to the shift that I'm on is my own" {
  (link, phrase) = each(("/?day=1", "oil fair waters"), ("/?rush=1", "fan chains gas wow"))
  tab = open_tab(link)
  serve_car(tab, phrase)
  tab.click("Next shift")
  expect standing(tab).starts_with("Shift 2, Car 1")
}

test "keeping the link in the address doesn't move the focus" {
  tab = open_tab("/?day=3")
  tab.press_in(hint_button, "enter")
  wait(1s)
  expect tab.is_focused(hint_button)
  ring_up(tab, "fan mirror")
  wait(1s)
  expect tab.is_focused("Next car")
  tab.press_in("Day shift", "right")
  wait(1s)
  expect tab.is_focused("Rush hour") and tab.address() == "/?day=3"
}
