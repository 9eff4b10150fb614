// Starting a new sheet, and keeping sheets in files.
import browser
import json
import widgets/toasts
import ./desk
import ./edits
import ./examples { Example }
import ./sheet { Sheet }
import ./spreadsheet { to_csv }
import ./typing

// The sheet as it was last saved to a file or opened from one.
var filed: Sheet? = none

pub action start_from(example: Example) {
  skip if running

  if await may_replace() { edits.replace_sheet(example.sheet()) }
}

pub action open(file: File) {
  queue if running

  text = (await Files.read_text(file)) else ""
  opened = desk.read_sheet(text) else return desk.refuse(
    "{Files.name(file)} isn’t a sheet that this page saved, or has been damaged."
  )
  if not await may_replace() { return }
  if not edits.replace_sheet(opened) { return }

  toasts.show("Opened {opened.product}.")
  @filed = opened
}

// A form or a question is about the sheet that's open, so no file may replace that behind it.
pub fn refuse_drop() {
  desk.refuse("Close the dialog first, and then drop the file.")
}

// The browser keeps only one sheet, so work that isn't in a file would be lost.
fn may_replace() -> Bool {
  // This comes before any question, which would take the focus and so enter the typing.
  typing.drop()
  if @filed == desk.sheet or Example.all.any(example => example.sheet() == desk.sheet) {
    return true
  }

  await desk.confirm(
    "Replace {desk.sheet.product}?",
    "It has changes that you haven’t saved to a file. Undo can bring it back only until you leave this page.",
    "Replace",
  )
}

pub fn save() {
  Files.download(File([json.pretty(json.encode(desk.sheet))], file_name("json")))
  @filed = copy desk.sheet
}

pub fn download_figures() {
  Files.download(File([to_csv(desk.report)], file_name("csv")))
}

fn file_name(extension: Str) -> Text { "{desk.sheet.product}.{extension}" }
