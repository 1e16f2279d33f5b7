// How the ticked contracts' ids are written in an address, as in "3-12".

// An address can be typed by hand, so this skips whatever isn't a number.
pub fn read(text: Str) -> List<Int> { text.split('-').list().filter_map(part => part.to_int()) }

pub fn write(ids: [Int]) -> Text { ids.sorted().map(id => "{id}").join("-") }

pub fn set(text: Str, id: Int, is_ticked: Bool) -> Text {
  var ids = read(text).filter(other => other != id)
  if is_ticked { ids.push(id) }
  write(ids)
}

expect read("") == [] and read("12-x-3") == [12, 3]
expect set("12", 3, true) == "3-12" and set("3-12", 3, true) == "3-12"
expect set("3-12-3", 3, false) == "12"
