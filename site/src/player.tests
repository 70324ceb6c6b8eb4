// Steps that a player takes, for the page tests.
import json
import test_tabs { BrowserTab, css, open_blank_tab, open_tab, wait }
import ./art/camera { Camera }
import ./art/geometry { Point, center_of }
import ./rules/land { Plot }
import ./rules/sketch { hamlet_from }
import ./rules/tile { Tile }
import ./rules/town { Town }

pub const gravel = "f0deb4"
pub const water = "7cbbcd"
pub const long_grass = "86bf68"
pub const bare = "f3efd3"

pub fn open_page() -> BrowserTab {
  tab = open_tab("/")
  tab.set_frame_rate(2)
  tab
}

// The map glides to each new view, and a plot has no fixed pixel until it stops.
pub fn wait_for_map_to_rest() { wait(3s) }

// Finds a plot on the screen, once the camera has come to rest on this generation's land.
pub fn pixel_of(tab: BrowserTab, plot: Plot, generation: Int = 0) -> Point {
  box = tab.bounding_box(css(".map"))
  Camera.for_generation(generation, Point(box.width, box.height)).to_screen(center_of(plot))
}

pub fn point_at_plot(tab: BrowserTab, plot: Plot, generation: Int = 0) {
  pixel = pixel_of(tab, plot, generation)
  tab.point_at(css(".map"), pixel.x, pixel.y)
}

// Clicks without moving the mouse.
pub fn click_in_place(tab: BrowserTab) {
  tab.pointer_down()
  tab.pointer_up()
}

pub fn click_plot(tab: BrowserTab, plot: Plot, generation: Int = 0) {
  point_at_plot(tab, plot, generation)
  click_in_place(tab)
}

pub fn color_at(tab: BrowserTab, canvas: Str, pixel: Point) -> Text {
  color = tab.color_at(css(canvas), pixel.x, pixel.y)
  "{color.r.hex(2)}{color.g.hex(2)}{color.b.hex(2)}"
}

// The color that's painted in the middle of a plot.
pub fn color_of(tab: BrowserTab, plot: Plot, generation: Int = 0) -> Text {
  color_at(tab, "#town", pixel_of(tab, plot, generation))
}

// Presses the button that starts a generation, and skips to the end of its work.
pub fn build_district(tab: BrowserTab, button: Str) {
  tab.click(button)
  tab.click("Hurry them")
  wait_for_map_to_rest()
}

// This is one of the riddle's gaps. It touches one pond, three lanes and two other gaps.
pub const gap = Plot(2, 0)

// This hamlet leaves nothing to chance. Its ponds never touch its lanes, so each of the eight gaps
// has to be a green, and every district all lanes.
const riddle = """
     l l l l
    l l l l l
   l l . . . l
  l l . p p . l
   l l . . . l
    l l l l l
     l l l l
  """

pub fn open_riddle() -> BrowserTab { open_town(hamlet_from(riddle)) }

pub fn open_town(town: Town) -> BrowserTab {
  tab = open_page()
  store_town(tab, town)
  tab
}

// Opens a town with the map at rest, and picks up a tool.
pub fn open_holding(town: Town, tool: Str) -> BrowserTab {
  tab = open_town(town)
  wait_for_map_to_rest()
  tab.click(tool)
  tab
}

// Opens a town on a touch screen, with the map at rest.
pub fn open_phone(town: Town, width: Int = 390, height: Int = 664) -> BrowserTab {
  tab = open_blank_tab()
  tab.add_touch_screen()
  tab.resize(width, height)
  tab.visit("/")
  tab.set_frame_rate(2)
  store_town(tab, town)
  wait_for_map_to_rest()
  tab
}

// This is the save's text. Unlike two towns, two saves are only equal if their pieces are in the
// same order.
pub fn save_of(tab: BrowserTab) -> Text? { tab.stored(:unsent, "town") }

// Writes the save as another tab would. A tab that the browser has frozen doesn't hear of it.
pub fn store_save(tab: BrowserTab, text: Str, is_heard: Bool = true) {
  tab.store(:unsent, "town", text, is_heard: is_heard)
}

pub fn store_town(tab: BrowserTab, town: Town, is_heard: Bool = true) {
  store_save(tab, json.encode(town), is_heard: is_heard)
}

pub fn saved_town(tab: BrowserTab) -> Town {
  text = save_of(tab) else panic("nothing was saved")
  json.try_decode<Town>(text) else panic("the save can't be read")
}

// A tile of none counts the greens.
pub fn count_in(tab: BrowserTab, district: Int, tile: Tile?) -> Int {
  saved_town(tab).ground
    .count((plot, piece) => plot.district() == district and piece.tile() == tile)
}

pub fn drag(tab: BrowserTab, from: Plot, to: Plot, generation: Int = 0) {
  point_at_plot(tab, from, generation)
  tab.pointer_down()
  point_at_plot(tab, to, generation)
  tab.pointer_up()
}

// A spot is measured from the window's top left corner. This measures it from the map's.
pub fn on_map(tab: BrowserTab, spot: Point) -> Point {
  box = tab.bounding_box(css(".map"))
  spot - Point(box.x, box.y)
}

pub fn point_at_spot(tab: BrowserTab, spot: Point) {
  box = tab.bounding_box(css("html"))
  tab.point_at(css("html"), spot.x - box.x, spot.y - box.y)
}

pub fn click_spot(tab: BrowserTab, spot: Point) {
  point_at_spot(tab, spot)
  click_in_place(tab)
}

pub fn rest_finger_on_spot(tab: BrowserTab, spot: Point) {
  box = tab.bounding_box(css("html"))
  tab.finger_down(css("html"), spot.x - box.x, spot.y - box.y)
}

pub fn tap_spot(tab: BrowserTab, spot: Point) {
  rest_finger_on_spot(tab, spot)
  tab.finger_up()
}

// The pairings that are listed for the held tile.
pub fn slip(tab: BrowserTab) -> List<Text> { tab.texts(css(".preview li")) }

// The newest comes first, as on the card.
pub fn amendments_of(tab: BrowserTab) -> List<Text> { tab.texts(css(".amendment")) }

// What a first visit shows on the card.
pub const first_card: List<Text> = [
  "Cottages beside lanes 4", "Cottages beside gardens 3", "Lanes side by side 3",
  "Lanes beside fields 3", "Gardens beside ponds 2", "Cottages side by side 1",
  "Lanes beside gardens 1", "Gardens side by side 1",
]

// The title and the story of the note, if one is open.
pub fn note(tab: BrowserTab) -> List<Text> { tab.texts(css(".note h3, .note p")) }

pub fn turn_card_to(tab: BrowserTab, side: Str) { tab.click(css("[role=tab]", showing: side)) }

pub fn tool_in_hand(tab: BrowserTab) -> List<Text> { tab.texts(css(".tool[aria-pressed=true]")) }
