// What a keeper can load into an empty cupboard, to try the app or to edit into their own.
import /share/gear { Tape }
import ./rows/item { Description, Item, ItemName }

pub const card_count = 6

pub const items: List<Item> = [
  recorder("Heron", :blue, "Zoom H5. Two XLR inputs, for sit-down interviews."),
  recorder("Robin", :red, "Tascam DR-40X. The easy one, with a single big button."),
  recorder("Wren", :green, "Zoom H1n. Fits in a pocket, and runs all day."),
  microphone("Fluffy", :orange, "Shotgun mic in a furry windshield, for the street."),
  microphone("Lanky", :yellow, "Long-handled reporter's mic, for vox pops."),
  microphone("Button", :purple, "Clip-on mic, for guests who talk with their hands."),
]

fn recorder(name: ItemName, tape: Tape, description: Description) -> Item {
  Item { kind: :recorder, name, description, tape }
}

fn microphone(name: ItemName, tape: Tape, description: Description) -> Item {
  Item { kind: :microphone, name, description, tape }
}
