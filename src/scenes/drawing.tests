// How a scene reads the picture that a tab has drawn.
import test_tabs { BrowserTab, css }
import ../../share/sky { Spot }

// Checks that the drawing has just these spots, each in its place and with its count.
pub fn expect_drawn(tab: BrowserTab, spots: [Spot]) {
  expect tab.count(css(".light")) == spots.size
  for spot in spots {
    light = css(".light[transform='translate({spot.cell.x * 40} {spot.cell.y * -40})']")
    expect tab.texts(light) == [if spot.count == 1 { "" } else { "{spot.count}" }]
  }
}
