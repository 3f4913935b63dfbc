import ./helpers/fixtures
import ./seating { ByChild }

test "whoever watches you, one whole line names them and both things that their guesses do" {
  watcher = each(Child.all)
  other = Child.all.first_where(child => child != watcher) else panic("there are four children")
  var page = paint.new_page()
  Wish.new(fixtures.ground(your_watcher: 1)).draw(edit page, ByChild(watcher, other))

  // A line that's too long for the page loses its ends.
  [line] = page.text().lines().filter(line => line.contains("watcher")) else panic("it's one line")
  expect line.trim().starts_with("◉ Your watcher") and line.trim().ends_with(".")
  expect line.contains(each(watcher.title, "final guesses", " tie", "an extra star"))
}
