// Where each part goes on an A5 page, and the ink that it's drawn in. Lengths are in the page's
// units, from its top left. A text's y is its baseline, and its size is its font's.

pub const units_per_millimeter = 5
pub const page_width = 148 * units_per_millimeter
pub const page_height = 210 * units_per_millimeter
pub const middle = page_width / 2

const margin = 70
pub const left = margin
pub const right = page_width - margin

pub const ink = "#23324a"

// The festival's name is on one line, just below the bunting. It can be wider than the margins.
pub const name_y = 79
pub const name_size = 20
pub const name_width = 660

// The heading and the lines below it close up to make room for a name.
pub table Head | heading_size: Int | heading_y: Int | first_line_y: Int {
  without_name | 42                | 98             | 128
  below_name   | 30                | 114            | 136
}

pub const line_spacing = 21

// A puzzle's page has its grid, its legend and its grade, each below the last.
pub const board_y = 168
pub const board_width = right - left
pub const legend_y = 780
pub const grade_y = 915
pub const footer_y = 1022

// A sheet's answer key stands upside down at the right margin.
pub const key_bottom = 1024
pub const key_width = 150

// A book's answers are in two columns.
pub const first_answer_x = 95
pub const first_answer_y = 176
pub const answer_width = 250
pub const answer_column_spacing = 300
pub const answer_row_spacing = 285
