// Play and Replay scroll the pictures into sight, and Pause doesn't. With a larger default font,
// that's left to test/play-with-large-font.mjs.
import test_tabs { css, wait }
import ./helpers { choose, drag_to }
import ./screens {
  expect_in_sight, mouse, open_after_five_tries, open_on, scroll_page, scroll_to, sideways_phone,
  to_the_foot, to_the_top, touch, upright_phone,
}

with test_tabs

test "Play and Replay bring the pictures into sight on a phone, from above and from below" {
  phone = each(upright_phone, sideways_phone)
  tab = open_on(phone)
  tab.set_reduced_motion(each(true, false))
  expect_in_sight(tab, phone, ".play", 1)
  tab.tap("Play")
  expect_in_sight(tab, phone, ".panel", 5)

  // The second whale has an outline and changes to show.
  drag_to(tab, :year_50)
  tab.type("Oxygen in the water", "15")
  scroll_page(tab, to_the_foot)
  tab.tap("Replay")
  wait(2s)
  expect tab.count(css(".outline")) == 4 and tab.count(css(".change")) == 4
  expect_in_sight(tab, phone, ".panel", 5)
}

test "Play brings both pennants into sight on a phone" {
  phone = each(upright_phone, sideways_phone)
  tab = open_on(phone)
  tab.tap("Play")
  wait(1s)
  expect_in_sight(tab, phone, ".panel", 5)
  expect_in_sight(tab, phone, ".pennant, .remark", 3)
}

test "with five tries listed, Play brings the pictures into sight on a phone" {
  set_time_limit(2m)
  phone = each(upright_phone, sideways_phone)
  tab = open_after_five_tries(phone)
  for from in [to_the_top, to_the_foot] {
    tab.press_in(css("li:first-child .try"), "enter")
    scroll_page(tab, from)
    tab.tap("Play")
    expect_in_sight(tab, phone, ".panel", 5)
  }
}

test "on a small phone held sideways, Play and Replay leave the race in sight" {
  phone = each(touch(667, 375), touch(640, 360))
  tab = open_on(phone)
  tab.tap("Play")
  expect_in_sight(tab, phone, ".race, .timeline", 2)
  drag_to(tab, :year_50)
  scroll_to(tab, ".rig")
  tab.tap("Replay")
  expect_in_sight(tab, phone, ".race, .timeline", 2)
}

// Phones either way up, down to what's left of the smallest under a browser's bars.
const phone_widths: List<Int> = [320, 360, 390, 430, 568, 640, 720, 721, 844, 932]
const phone_heights: List<Int> = [260, 320, 375, 430, 500, 560, 640, 700, 850]

test "on any phone, from anywhere on the page, Play shows the race, and the rest if there's room" {
  set_time_limit(2m)
  width = phone_widths[each(0..phone_widths.size)]
  tab = open_on(touch(width, 400))
  if width % 20 == 0 { choose(tab, "Hold Your Breath") }
  for height in phone_heights {
    if min(width, height) > 500 { continue }
    tab.resize(width, height)
    for from in [to_the_top, to_the_foot] {
      scroll_page(tab, from)
      tab.tap("Play")
      expect_in_sight(tab, touch(width, height), ".race, .timeline", 2)
      room = F64(height) - tab.bounding_box(css(".timeline")).height
      for (panels, count) in [(".carcass, .queue, .race", 3), (".panel:not(.timeline)", 4)] {
        boxes = tab.bounding_boxes(css(panels))
        bottom = boxes.map(box => box.y + box.height).max() else panic("no panels")
        if bottom - boxes[0].y + 2.0 <= room {
          expect_in_sight(tab, touch(width, height), "{panels}, .timeline", count + 1)
        }
      }

      tab.tap("Pause")
    }
  }
}

test "Play doesn't scroll Pause out of reach, in a window that's too short for the pictures" {
  screen = each(touch(320, 640), touch(667, 375), mouse(1280, 520))
  tab = open_on(screen)
  tab.click("Play")
  expect_in_sight(tab, screen, ".play", 1)
}

test "Pause scrolls nothing" {
  tab = open_on(upright_phone)
  tab.tap("Play")
  scroll_to(tab, ".race")
  sliders = tab.bounding_boxes(css(".slider"))
  tab.tap("Pause")
  expect tab.bounding_boxes(css(".slider")) == sliders
}
