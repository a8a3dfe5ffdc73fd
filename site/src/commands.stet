// The keyboard's shortcuts.
import widgets/shortcuts { Command }

pub type Order = draw | expedite | stamp | put_back | take_back | new_game | help

pub const all: List<Command<Order>> = [
  Command { id: :draw, label: "Draw a card", keys: "d" },
  Command { id: :expedite, label: "Expedite a permit", keys: "e" },
  Command { id: :stamp, label: "Stamp the circle", keys: "s" },
  Command { id: :take_back, label: "Take back a stamp or a shred", keys: "u" },
  Command {
    id: :put_back,
    label: "Close the choice, or put back the picked cards",
    keys: "escape",
  },
  Command { id: :new_game, label: "Start a new game", keys: "n" },
  Command { id: :help, label: "Open this handbook", keys: "?" },
]
